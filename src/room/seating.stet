// Who sits at a table: joining, leaving and adding robots.
part of room

const max_seats = 6

// A table's limit on `join` and `robots`, from all connections together. Everyone there is told of
// each, so without it someone with many connections could send the others more than they can read.
// Leaving needs no limit, since it takes a join to leave again. Each connection also has a smaller
// limit of its own, the hall's `connection_seating_pace`, which is checked first.
const table_seating_pace = BucketLimit { n: 1, per: 1s, burst: 30 }

pub fn Room.join(edit self, client: ClientId, name: Name) fails Refused {
  // A newcomer gets a new seat, and nobody else's.
  claim if succeeds {
    @players.last() is some(newcomer) and @players == old @players + [newcomer]
  } else {
    @players == old @players
  }

  if @game is not none { fail view.table_in_game(name) }
  if @players.size >= max_seats { fail view.table_full(name) }
  if @names().has(name) { fail view.name_taken }
  @spend_table_allowance()
  key = SeatKey()
  @players.push(Player(name, :person(client), key))
  @announce(view.sits_down(name, @name, @names()))
  @tell(@players.size - 1, view.way_back(name, @name, key.text))
  @tell(@players.size - 1, manual.lobby_hint)
}

pub fn Room.leave(edit self, client: ClientId) {
  // Nobody gets out of a bet by leaving, and no other player moves into their seat.
  claim if old @game is some(before) { @game is some(after) and after.ledger == before.ledger }

  claim if old @game is not none {
    @players.size == (old @players).size
      and every seat, player in @players { player.name == (old @players)[seat].name }
  }

  claim waits_for_people(old self, self)

  seat = @seat_of(client)
  if @game is none {
    @announce(view.leaves(@players[seat].name))
    @players.remove(seat)
    return
  }

  @hand_to_robot(seat)
}

// The prices stay sealed if anyone who's still connected or held isn't ready.
spec fn waits_for_people(was: Room, now: Room) -> Bool {
  before = was.game else return true
  :pricing(sheets) = before.phase else return true
  now.game?.phase is some(:pricing(_)) or every seat, sheet in sheets {
    sheet.is_ready or now.players.get(seat)?.occupant is not some(:person(_) | :held(_))
  }
}

fn Room.seat_robots(edit self, count: Int) fails Refused {
  @check_not_started()
  free_seats = max_seats - @players.count(player => player.is_person())
  if count > free_seats { fail view.too_many_robots(free_seats) }
  @spend_table_allowance()
  @players.retain(player => player.is_person())
  free_names = robot.names.filter(name => not @players.any(player => player.name == name))
  for name in free_names[..count] { @players.push(Player(name, :robot, key: none)) }
  @announce(@seating())
}

fn Room.spend_table_allowance(edit self) fails Refused {
  if @table_allowance.try_take(table_seating_pace, Clock.monotonic()) is :wait(_) {
    fail view.table_changing_too_fast(@name)
  }
}

pub fn Room.is_anyone_connected(self) -> Bool {
  @players.any(player => player.occupant is :person(_))
}

fn Room.names(self) -> List<Text> { @players.map(player => player.name) }

fn Room.seat_of(self, client: ClientId) -> Seat {
  @players.find_where(player => player.occupant == :person(client))
    else panic("the hall only sends a table its own clients")
}

// The claims look for a client's seat by these two, so that they don't rest on `seat_of`.
spec fn seat_of_client(room: Room, client: ClientId) -> Int? {
  room.players.find_where(player => player.occupant == :person(client))
}

spec fn sits_at(room: Room, client: ClientId, seat: Int) -> Bool {
  room.players.get(seat)?.occupant == :person(client)
}

fn Room.seat_named(self, name: Name) -> Seat fails Refused {
  @names().find(name) else fail view.no_such_player(name)
}
