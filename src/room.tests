import tasks
import ./command
import ./order { Order }

// A client's id is the seat that they first take.
const people: [Str; _] = ["ann", "bo", "cy"]

fn Room.send(edit self, client: ClientId, line: Str) {
  :play(move) = command.parse(line) else panic("{line} isn't a move")
  @play(client, move)
}

fn new_game(robot_count: Int = 0) -> Room {
  var room = Room("den")
  for client, name in people { room.join(client, name) }
  room.send(0, "robots {robot_count}")
  room.send(0, "start")
  room
}

// Has the last hunter pass, and returns how the race will end.
fn finish_after_last_turn(take room: Room) -> Order {
  room.send(room.hunt().turns[0], "pass")
  :racing(race) = room.running().phase else panic("the race hasn't begun")
  race.order
}

test "someone who knew all about a table on its last turn still couldn't tell the result" {
  var room = new_game()
  room.advance()
  while room.hunt().turns.size > 1 { room.advance() }

  finishes = List.filled_by(40, _ => finish_after_last_turn(room))
  expect Set.of(finishes).size >= 20
}

test "the cards, the lot for the first turn and the robots' prices differ from game to game" {
  var hands = Set<Text>(), later_hands = Set<Text>(), openers = Set<Int>(), bids = Set<Int>()
  room = new_game()
  for _ in 0..20 {
    hands.add("{new_game().running().cards}")

    var same = copy room
    same.leave(2)
    same.advance()
    openers.add(same.hunt().turns[0])
    bids.add(same.hunt().market.quotes[2][0].bid)
    while same.running().round == 1 { same.advance() }
    later_hands.add("{same.running().cards}")
  }

  expect hands.size >= 15 and later_hands.size >= 15
  expect openers.size == 3 and bids.size >= 5
}

test "leaving at the end of a turn doesn't make it any longer" {
  var room = new_game()
  room.advance()
  _ = tasks.sleep(119s)
  room.leave(room.hunt().turns[0])
  expect room.is_due(Clock.monotonic() + 1s)
}

fn random_quote(edit rng: Rng) -> Text {
  bid = rng.between(0, 90)
  "{bid} {bid + rng.between(0, 10)}"
}

fn random_trade(edit rng: Rng) -> Text {
  side = if rng.chance(0.5) { "buy" } else { "sell" }
  "{side} {rng.between(1, 3)} {view.letter(rng.below(5))} {people[rng.below(3)]}"
}

// Any move, whether or not it's the time for it.
fn random_line(edit rng: Rng) -> Text {
  match rng.below(12) {
    0 => "look"
    1 => if rng.chance(0.5) { "start" } else { "robots 1" }
    2 => "price {view.letter(rng.below(5))} {random_quote(edit rng)}"
    3 => "price "
      + ["a", "b", "c", "d", "e"].map(slot => "{slot} {random_quote(edit rng)}").join(" ")
    4 => "ready"
    5 => "clear"
    6 | 7 => "submit"
    8 => "pass"
    else => random_trade(edit rng)
  }
}

// As in the hall, a line that's refused changes nothing, and its sender is told why.
fn Room.attempt(edit self, client: ClientId, line: Str) {
  var draft = copy self
  draft.send(client, line) catch refused {
    return @notices.push(Notice { client, text: "! {refused.reason}\n" })
  }

  self = draft
}

fn Room.is_seated(self, client: ClientId) -> Bool {
  @players.any(player => player.occupant == :person(client))
}

// Names the stage that the game is in, with the time that it gets.
fn Room.stage_and_limit(self) -> (Text, Duration) {
  round = @running().round
  match @running().phase {
    :pricing(_) => ("pricing {round}", 240s)
    :hunting(hunt) => {
      (
        "turn {round}.{hunt.turns.size}",
        if @players[hunt.turns[0]].is_person() { 120s } else { 2s },
      )
    }
    :racing(_) => ("race {round}.{@rolls_shown}", 2s)
    :settled => ("results {round}", 8s)
  }
}

test "whatever people do, each stage gets just its own time, and the game ends" (seed: Int) {
  set_time_limit(120s)
  var rng = random.new(seed), room = new_game(robot_count: rng.below(2))
  var stage = Text(), due = Clock.monotonic()
  while room.game is not none {
    (current, limit) = room.stage_and_limit()
    due = if current == stage {
      min(due, Clock.monotonic() + limit)
    } else {
      Clock.monotonic() + limit
    }

    stage = current
    expect room.deadline == due

    _ = tasks.sleep(1s * rng.below(20))
    client = rng.below(3)
    expect room.is_due(Clock.monotonic()) == (due <= Clock.monotonic())
    if due <= Clock.monotonic() {
      room.advance()
      expect room.game is none or room.stage_and_limit().0 != stage
    } else if room.is_seated(client) {
      if client > 0 and rng.chance(0.02) {
        room.leave(client)
      } else {
        room.attempt(client, random_line(edit rng))
      }
    }
  }

  expect stage.starts_with("race 3.") and room.deadline is none
}
