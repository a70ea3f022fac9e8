// A table's clock: how long each stage of a game gets, and when the current one is up.
part of room

const pricing_time = 4m
const turn_time = 2m
const robot_time = 2s
const picture_time = 2s
const results_time = 8s

pub fn Room.is_due(self, now: MonotonicTime) -> Bool { @deadline is some(time) and time <= now }

fn Room.due_at(self) -> MonotonicTime { @deadline else panic("a game always has a deadline") }

fn Room.allow(edit self, time: Duration) { @deadline = Clock.monotonic() + time }

fn Room.allow_at_most(edit self, time: Duration) {
  @deadline = min(@due_at(), Clock.monotonic() + time)
}

fn Room.turn_limit(self) -> MonotonicTime {
  (@turn_began else panic("this is only called during a turn")) + turn_time
}

spec fn is_within_turn_limit(room: Room) -> Bool {
  if room.game is some(current) and current.hunter() is not none {
    room.turn_began is some(began) and room.deadline is some(deadline) and deadline <= began + 120s
  } else {
    true
  }
}
