// A seat whose person is away: holding it, handing it to a robot, and giving it back for its key.
part of room

const hold_time = 90s

// A return is announced too. Each seat has its own limit, so that nobody else can use it up.
const rejoining_pace = BucketLimit { n: 1, per: 1s, burst: 5 }

// The client's connection has ended, and they didn't ask to go.
pub fn Room.cut_off(edit self, client: ClientId) {
  // The game and its clock go on as they were, with just this client's seat held.
  claim @game == old @game and @deadline == old @deadline
  claim if @game is not none {
    seat_of_client(old self, client) is some(seat)
      and is_same_apart_from(seat, old @players, @players)
      and last Clock.monotonic returned now
      and @players[seat] == Player { ..(old @players)[seat], occupant: :held(now + 90s) }
  }

  if @game is none { return @leave(client) }
  seat = @seat_of(client)
  @players[seat].occupant = :held(Clock.monotonic() + hold_time)
  @announce(view.is_cut_off(@players[seat].name, hold_time))
}

pub fn Room.is_anyone_held(self) -> Bool { @players.any(player => player.occupant is :held(_)) }

pub fn Room.has_lapsed_hold(self, now: MonotonicTime) -> Bool { @lapsed_hold(now) is not none }

// A deadline that came first has to be acted on first, however late the server gets to it.
// Otherwise a robot would move in a stage that ended while the seat was still held.
fn Room.lapsed_hold(self, now: MonotonicTime) -> Seat? {
  @players.find_where(player => {
    player.occupant is :held(until) and until <= now and not @is_due(until)
  })
}

// Ends one hold that has run out, if there is one.
pub fn Room.end_hold(edit self, now: MonotonicTime) {
  claim if old @game is some(before) { @game is some(after) and after.ledger == before.ledger }
  claim waits_for_people(old self, self)

  // A robot only gets a seat whose hold has run out, and did so before the deadline.
  claim @players.size == (old @players).size and every seat, was in old @players {
    @players[seat] == was
      or (was.occupant is :held(until)
        and until <= now
        and not (old @deadline is some(deadline) and deadline <= until)
        and @players[seat] == Player { ..was, occupant: :departed })
  }

  if @lapsed_hold(now) is some(seat) { @hand_to_robot(seat) }
}

fn Room.hand_to_robot(edit self, seat: Seat) {
  claim old @game is some(before) and @game is some(after) and after.ledger == before.ledger
  claim if is_within_turn_limit(old self) { is_within_turn_limit(self) }

  @announce(view.robot_plays_on(@players[seat].name))
  @players[seat].occupant = :departed
  @retime_turn(seat)
  if @running().phase is :pricing(_) {
    @price_for_robots()
    @begin_hunt_if_ready()
  }
}

// Gives a person their seat back. Returns the client who had it, if one still did.
pub fn Room.rejoin(edit self, client: ClientId, name: Name, key: Str) -> ClientId? fails Refused {
  // No chip, bet, price or slip is touched.
  claim @game == old @game

  // A seat is only affected by its own name and key, and a refusal is told to nobody.
  claim @players.size == (old @players).size and every seat, was in old @players {
    @players[seat] == was or (was.name == name and was.key?.text == key)
  }

  claim if fails { @notices == old @notices }
  claim if seat_with_key(old self, name, key) is some(seat) {
    was = (old @players)[seat]
    is_same_apart_from(seat, old @players, @players)
      and @players[seat].name == name
      and @players[seat].key == was.key
      and if succeeds {
        @players[seat].occupant == :person(client)
          and result == if was.occupant is :person(other) { some(other) } else { none }
      } else {
        @players[seat].occupant == was.occupant
          and last Clock.monotonic returned now
          and was.rejoins.remaining(rejoining_pace, now) == 0
      }
  } else {
    fails
  }

  // Nobody else is shown what the seat sees, not even the client who had it.
  claim if succeeds {
    every at, notice in @notices {
      (old @notices).get(at) == notice
        or notice.client == client
        or notice.text == "{name} is back.\n"
        or (result == notice.client and notice.text == view.taken_back)
    }
  }

  // Only the returning player's own turn is changed, and it ends 2 minutes after it began.
  claim if succeeds
      and @game is some(current)
      and current.hunter() is some(hunter)
      and seat_with_key(old self, name, key) == hunter {
    old @turn_began is some(began) and @deadline == began + 120s
  } else {
    @deadline == old @deadline
  }

  seat = @players.find_where(player => player.answers_to(name, key)) else fail no_such_seat
  if @players[seat].rejoins.try_take(rejoining_pace, Clock.monotonic()) is :wait(_) {
    fail view.rejoined_too_often
  }

  @tell(seat, view.taken_back)
  previous = replace(edit @players[seat].occupant, :person(client))
  @retime_turn(seat)
  @announce(view.is_back(name))
  @tell(seat, @scene(seat))
  if @game is not none { @tell(seat, @bets(seat)) }
  if previous is :person(displaced) { displaced } else { none }
}

spec fn seat_with_key(room: Room, name: Str, key: Str) -> Int? {
  room.players.find_where(player => player.name == name and player.key?.text == key)
}

fn Player.answers_to(self, name: Name, guess: Str) -> Bool {
  @name == name and @key is some(key) and key.matches(guess)
}
