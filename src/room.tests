import ./command
import ./order { Order }

// A client's id is the seat that they first take.
const people: [Str; _] = ["ann", "bo", "cy"]

fn Room.send(edit self, client: ClientId, line: Str) {
  :play(move) = command.parse(line) else panic("{line} isn't a move")
  @play(client, move)
}

fn new_game(robot_count: Int = 0) -> Room {
  var room = Room("den")
  for client, name in people { room.join(client, name) }
  room.send(0, "robots {robot_count}")
  room.send(0, "start")
  room
}

// Has the last hunter pass, and returns how the race will end.
fn finish_after_last_turn(take room: Room) -> Order {
  room.send(room.hunt().turns[0], "pass")
  :racing(race) = room.running().phase else panic("the race hasn't begun")
  race.order
}

test "someone who knew all about a table on its last turn still couldn't tell the result" {
  var room = new_game()
  room.advance()
  while room.hunt().turns.size > 1 { room.advance() }

  finishes = List.filled_by(40, _ => finish_after_last_turn(room))
  expect Set.of(finishes).size >= 20
}

test "the cards, the lot for the first turn and the robots' prices differ from game to game" {
  var hands = Set<Text>(), later_hands = Set<Text>(), openers = Set<Int>(), bids = Set<Int>()
  room = new_game()
  for _ in 0..20 {
    hands.add("{new_game().running().cards}")

    var same = copy room
    same.leave(2)
    same.advance()
    openers.add(same.hunt().turns[0])
    bids.add(same.hunt().market.quotes[2][0].bid)
    while same.running().round == 1 { same.advance() }
    later_hands.add("{same.running().cards}")
  }

  expect hands.size >= 15 and later_hands.size >= 15
  expect openers.size == 3 and bids.size >= 5
}
