// The secret that lets a person take their seat back.
import clock { random_id }
import sha256

const key_size = 12

// There are no capitals, since every line is put in lower case as it's read.
const alphabet = "abcdefghijklmnopqrstuvwxyz0123456789"

pub type SeatKey { pub readonly text: Text }

pub fn SeatKey.new() -> SeatKey {
  var text = Text()
  for _ in 0..key_size { text.push(alphabet[random_id(alphabet.size)]) }
  SeatKey { text }
}

// This takes no longer for a guess that's nearly right.
pub fn SeatKey.matches(self, guess: Str) -> Bool {
  claim result == (@text == guess)

  sha256.constant_time_eq(@text, guess)
}
