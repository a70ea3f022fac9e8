// What the scenes share: talking to the server, reading its answers, and playing up to some point.
import server/scenarios { checkpoint, wait, write_bytes, write_bytes_until }
import ../manual

pub const ann_leaves = "ann leaves the table. A robot plays on for them.\n"

// Sends lines on the named connection, which stays open, and returns what has arrived there.
pub fn send(connection: Str, lines: Str) -> Text {
  write_bytes(connection, "{lines}\n", 200ms).bytes().utf8_lossy()
}

pub fn receive(connection: Str) -> Text { write_bytes(connection, "", 200ms).bytes().utf8_lossy() }

// Lets time pass until the text arrives, and returns all that arrived.
pub fn receive_until(connection: Str, text: Str) -> Text {
  seen = write_bytes_until(connection, "", 30m, reply => reply.bytes().contains(text)).bytes()
  expect seen.contains(text)
  seen.utf8_lossy()
}

// Waits until that long after `start`, which is a checkpoint's time.
pub fn wait_until(start: Int, time: Duration) {
  wait(time - Duration.from_ms(checkpoint().at - start))
}

// Expects silence until just before that long after `start`, and returns what then arrives.
pub fn receive_at(connection: Str, start: Int, time: Duration) -> Text {
  wait_until(start, time - 700ms)
  expect receive(connection) == ""
  wait_until(start, time + 500ms)
  receive(connection)
}

// The rest of the first line that has `start` in it.
pub fn line_after(start: Str, text: Str) -> Text {
  (text.cut_text(start).1 else panic("no {start} in {text}")).cut('\n').0
}

// The line that a player was told to type if they're cut off.
pub fn way_back(reply: Str) -> Text { line_after("If you're cut off, type: ", reply) }

// Puts KEY in place of the random key in the answer to a join.
pub fn masked(reply: Str) -> Text { reply.replace(way_back(reply).last_bytes(12), "KEY") }

// What only a newcomer is told.
pub fn greeting(name: Str, table_name: Str) -> Text {
  "If you're cut off, type: rejoin {name} {table_name} KEY\n{manual.lobby_hint}"
}

// Prices every claim alike.
pub fn prices(bid: Int, ask: Int) -> Text {
  "price " + ["a", "b", "c", "d", "e"].map(letter => "{letter} {bid} {ask}").join(" ")
}

// Prices claim A, and the others at 45 and 55.
pub fn prices_with_a(bid: Int, ask: Int) -> Text { "{prices(45, 55)} a {bid} {ask}" }

// The people in a game, by seat. Each is on the connection that has their name.
pub data Party { names: List<Text>, ways_back: Map<Text, Text> }

// Seats the people at table den and starts their game. Nothing is left for them to read.
pub fn start_game(names: [Str]) -> Party {
  var ways_back = Map<Text, Text>()
  for name in names { ways_back[name] = way_back(send(name, "join {name} den")) }
  _ = send(names[0], "start")
  for name in names[1..] { _ = receive(name) }
  Party { names: ways_back.keys(), ways_back }
}

// Has each seat send its line of prices and get ready. Returns the hunt's turns, with nothing left
// for anyone to read.
pub fn Party.open_hunt(self, price_lines: [Text]) -> List<Text> {
  var seen = Text()
  for seat, name in @names { seen = send(name, "{price_lines[seat]}\nready") }
  for name in @names { _ = receive(name) }
  line_after("Turns: ", seen).trim_suffix(".").split_text(", ").map(name => Text(name))
}

// Passes these turns, in order.
pub fn pass_turns(turns: [Text]) {
  for name in turns { expect send(name, "pass").contains("{name} passes.\n") }
}

// Passes the turns that come before this player's next one. Nothing is left for anyone to read.
pub fn pass_until_turn_of(name: Str, turns: [Text]) {
  pass_turns(turns[..turns.find_where(each => each == name) else panic("{name} has no turn")])
  for each in Set.of(turns) { _ = receive(each) }
}

// Goes from the pricing to the race, with every price at 30 and 40. The only bet is the hunter's
// trade, if there is one. Nothing is left for anyone to read.
pub fn Party.play_to_race(self, hunter: Str = "", trade: Str = "") {
  turns = @open_hunt(List.filled(@names.size, prices(30, 40)))
  if turns.find_where(name => name == hunter) is some(at) {
    pass_turns(turns[..at])
    expect send(hunter, "{trade}\nsubmit").contains("{hunter} places a bundle")
    pass_turns(turns[at + 1..])
  } else {
    pass_turns(turns)
  }

  for name in @names { _ = receive(name) }
}
