// One table: who sits at it, and what each of them is told.
import ./command { Name, Refused }

const max_seats = 6

pub type ClientId = Int

// Text to send to a client, in whole lines.
pub data Notice { client: ClientId, text: Text }

data Player { name: Name, client: ClientId }

pub type Room { name: Name, players: List<Player> = [], notices: List<Notice> = [] }

pub fn Room.new(name: Name) -> Room { Room { name } }

pub fn Room.is_deserted(self) -> Bool { @players.is_empty() }

// Returns what the changes since the last call have to tell the players, in order.
pub fn Room.take_notices(edit self) -> List<Notice> { replace(edit @notices, []) }

pub fn Room.join(edit self, client: ClientId, name: Name) fails Refused {
  if @players.size >= max_seats {
    fail Refused { reason: "That table is full. Try another: join {name} TABLE." }
  }

  if @names().has(name) { fail Refused { reason: "That name is taken at this table." } }
  @players.push(Player { name, client })
  @announce("{name} sits down. At table {@name}: {@names().join(", ")}.\n")
}

pub fn Room.leave(edit self, client: ClientId) {
  seat = @seat_of(client)
  @announce("{@players[seat].name} leaves the table.\n")
  @players.remove(seat)
}

fn Room.names(self) -> List<Text> { @players.map(player => player.name) }

fn Room.seat_of(self, client: ClientId) -> Int {
  @players.find_where(player => player.client == client)
    else panic("the hall only sends a table its own clients")
}

fn Room.tell(edit self, seat: Int, text: Str) {
  @notices.push(Notice { client: @players[seat].client, text })
}

fn Room.announce(edit self, text: Str) {
  for seat in 0..@players.size { @tell(seat, text) }
}
