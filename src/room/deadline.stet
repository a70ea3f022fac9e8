// A table's clock: how long each stage of a game gets, and when the current one is up. No other
// file sets the deadline.
part of room

const pricing_time = 4m
const turn_time = 2m
const robot_time = 2s
const picture_time = 2s
const results_time = 8s

pub fn Room.is_due(self, now: MonotonicTime) -> Bool { @deadline is some(time) and time <= now }

fn Room.due_at(self) -> MonotonicTime { @deadline else panic("a game always has a deadline") }

fn Room.time_left(self) -> Duration { @due_at() - Clock.monotonic() }

// Gives the stage that has just begun its time. In a race, each picture starts the clock again.
fn Room.start_clock(edit self) {
  now = Clock.monotonic()
  if @running().hunter() is not none { @turn_began = now }
  @deadline = now + @time_allowed()
}

fn Room.time_allowed(self) -> Duration {
  match @running().phase {
    :pricing(_) => pricing_time
    :hunting(hunt) => if @players[hunt.turns[0]].is_person() { turn_time } else { robot_time }
    :racing(_) => picture_time
    :settled => results_time
  }
}

// The seat has just changed hands. If it's that seat's turn, a robot may only shorten the turn,
// and a person gets back whatever a robot cut from it.
fn Room.retime_turn(edit self, seat: Seat) {
  current = @game else return
  if current.hunter() != seat { return }
  @deadline = if @players[seat].is_person() {
    (@turn_began else panic("every turn starts the clock")) + turn_time
  } else {
    min(@due_at(), Clock.monotonic() + robot_time)
  }
}

fn Room.stop_clock(edit self) { @deadline = none }

spec fn is_within_turn_limit(room: Room) -> Bool {
  if room.game is some(current) and current.hunter() is not none {
    room.turn_began is some(began) and room.deadline is some(deadline) and deadline <= began + 120s
  } else {
    true
  }
}
