import clock { FakeRandom }
import tasks
import ./command
import ./ledger { Ledger }
import ./order { Order, orders }

// A client's id is the seat that they first take.
const people: [Str; _] = ["ann", "bo", "cy"]

fn Room.send(edit self, client: ClientId, line: Str) {
  :play(move) = command.parse(line) else panic("{line} isn't a move")
  @play(client, move)
}

fn new_game(robot_count: Int = 0) -> Room {
  var room = Room("den")
  for client, name in people { room.join(client, name) }
  room.send(0, "robots {robot_count}")
  room.send(0, "start")
  room
}

// Has the last hunter pass, and returns how the race will end.
fn finish_after_last_turn(take room: Room) -> Order {
  room.send(room.hunt().turns[0], "pass")
  :racing(race) = room.running().phase else panic("the race hasn't begun")
  race.order
}

test "someone who knew all about a table on its last turn still couldn't tell the result" {
  var room = new_game()
  room.advance()
  while room.hunt().turns.size > 1 { room.advance() }

  finishes = List.filled_by(40, _ => finish_after_last_turn(room))
  expect Set.of(finishes).size >= 20
}

test "the cards, the lot for the first turn and the robots' prices differ from game to game" {
  var hands = Set<Text>(), later_hands = Set<Text>(), openers = Set<Int>(), bids = Set<Int>()
  room = new_game()
  for _ in 0..20 {
    hands.add("{new_game().running().cards}")

    var same = copy room
    same.leave(2)
    same.advance()
    openers.add(same.hunt().turns[0])
    bids.add(same.hunt().market.quotes[2][0].bid)
    while same.running().round == 1 { same.advance() }
    later_hands.add("{same.running().cards}")
  }

  expect hands.size >= 15 and later_hands.size >= 15
  expect openers.size == 3 and bids.size >= 5
}

test "leaving at the end of a turn doesn't make it any longer" {
  var room = new_game()
  room.advance()
  _ = tasks.sleep(119s)
  room.leave(room.hunt().turns[0])
  expect room.is_due(Clock.monotonic() + 1s)
}

fn random_quote(edit rng: Rng) -> Text {
  bid = rng.between(0, 90)
  "{bid} {bid + rng.between(0, 10)}"
}

fn random_prices(edit rng: Rng) -> Text {
  "price " + ["a", "b", "c", "d", "e"].map(slot => "{slot} {random_quote(edit rng)}").join(" ")
}

fn random_trade(edit rng: Rng) -> Text {
  side = if rng.chance(0.5) { "buy" } else { "sell" }
  maker = if rng.chance(0.2) { "aesop" } else { people[rng.below(3)] }  // who may not be playing
  "{side} {rng.between(1, 3)} {view.letter(rng.below(5))} {maker}"
}

fn random_gift(edit rng: Rng) -> Text {
  receiver = if rng.chance(0.2) { "aesop" } else { people[rng.below(3)] }
  "give {rng.between(1, 600)} to {receiver}"
}

// Any move, whether or not it's the time for it.
fn random_line(edit rng: Rng) -> Text {
  match rng.below(13) {
    0 => if rng.chance(0.5) { "look" } else { "bets" }
    1 => if rng.chance(0.5) { "start" } else { "robots 1" }
    2 => "price {view.letter(rng.below(5))} {random_quote(edit rng)}"
    3 => random_prices(edit rng)
    4 => "ready"
    5 => "clear"
    6 | 7 => "submit"
    8 => "pass"
    9 => random_gift(edit rng)
    else => random_trade(edit rng)
  }
}

// As in the hall, a line that's refused changes nothing, and its sender is told why.
fn Room.attempt(edit self, client: ClientId, line: Str) {
  var draft = copy self
  draft.send(client, line) catch refused {
    return @notices.push(Notice { client, text: "! {refused.reason}\n" })
  }

  self = draft
}

fn Room.is_seated(self, client: ClientId) -> Bool {
  @players.any(player => player.occupant == :person(client))
}

// Names the stage that the game is in, with the time that it gets.
fn Room.stage_and_limit(self) -> (Text, Duration) {
  round = @running().round
  match @running().phase {
    :pricing(_) => ("pricing {round}", 240s)
    :hunting(hunt) => {
      (
        "turn {round}.{hunt.turns.size}",
        if @players[hunt.turns[0]].is_person() { 120s } else { 2s },
      )
    }
    :racing(_) => ("race {round}.{@rolls_shown}", 2s)
    :settled => ("results {round}", 8s)
  }
}

test "whatever people do, each stage gets just its own time, and the game ends" (seed: Int) {
  set_time_limit(120s)
  var rng = random.new(seed), room = new_game(robot_count: rng.below(2))
  var stage = Text(), due = Clock.monotonic()
  while room.game is not none {
    (current, limit) = room.stage_and_limit()
    due = if current == stage {
      min(due, Clock.monotonic() + limit)
    } else {
      Clock.monotonic() + limit
    }

    stage = current
    expect room.deadline == due

    _ = tasks.sleep(1s * rng.below(20))
    client = rng.below(3)
    expect room.is_due(Clock.monotonic()) == (due <= Clock.monotonic())
    if due <= Clock.monotonic() {
      room.advance()
      expect room.game is none or room.stage_and_limit().0 != stage
    } else if room.is_seated(client) {
      if client > 0 and rng.chance(0.02) {
        room.leave(client)
      } else {
        room.attempt(client, random_line(edit rng))
      }
    }
  }

  expect stage.starts_with("race 3.") and room.deadline is none
}

// Where a person is, by the rules alone.
type Presence = here | held(until: MonotonicTime) | away

test "however people drop and return, no time is gained and no robot acts too soon" (seed: Int) {
  set_time_limit(120s)
  var rng = random.new(seed), room = new_game(), model = List.filled(3, Presence.here)
  var stage = Text(), began = Clock.monotonic()
  loop {
    before = copy room.running()
    if room.stage_and_limit().0 != stage { began = Clock.monotonic() }
    stage = room.stage_and_limit().0
    if before.phase is :pricing(_) { expect room.deadline == began + 240s }
    if before.hunter() is some(hunter) {
      expect room.due_at() <= began + 120s
      expect if model[hunter] is :away {
        room.is_due(Clock.monotonic() + 2s)
      } else {
        room.deadline == began + 120s
      }
    }

    // Time stops at each deadline and at the end of each hold.
    var now = min(Clock.monotonic() + 1s * rng.below(30), room.due_at())
    for presence in model {
      if presence is :held(until) { now = min(now, until) }
    }

    _ = tasks.sleep(now - Clock.monotonic())
    seat = rng.below(3)
    var mover: Seat? = none
    if room.is_due(now) {
      expect not room.has_lapsed_hold(now)
      room.advance()
      if before.hunter() is some(hunter) and model[hunter] is :away { mover = hunter }
    } else if model.find(:held(now)) is some(lapsed) {
      room.end_hold(now)
      model[lapsed] = :away
    } else if model[seat] is not :here {
      expect not room.has_lapsed_hold(now)
      if rng.chance(0.7) { continue }
      room.come_back(seat)
      model[seat] = :here
    } else if rng.chance(0.2) {
      room.cut_off(seat)
      model[seat] = :held(now + 90s)
    } else if rng.chance(0.05) {
      room.leave(seat)
      model[seat] = :away
    } else {
      for line in [random_trade(edit rng), random_line(edit rng)] { room.attempt(seat, line) }
      mover = seat
    }

    after = room.game else break
    expect after.ledger == before.ledger
      or (mover is not none and mover == before.hunter())
      or (mover is some(giver) and is_gift_from(giver, before.ledger, after.ledger))
      or (before.phase is :racing(_) and after.phase is :settled)
    for other, presence in model {
      expect room.is_seated(other) == (presence is :here)
      expect room.players[other].is_person() == (presence is not :away)
      if presence is not :away and mover != other { expect is_untouched(other, before, after) }
    }
  }

  expect room.names()
    == [0, 1, 2].filter(seat => model[seat] is :here).map(seat => Text(people[seat]))
}

fn is_gift_from(giver: Seat, before: Ledger, after: Ledger) -> Bool {
  after.bets == before.bets
    and after.chips.sum() == before.chips.sum()
    and [0, 1, 2].all(seat => seat == giver or after.chips[seat] >= before.chips[seat])
}

fn is_untouched(seat: Seat, before: Game, after: Game) -> Bool {
  match (before.phase, after.phase) {
    (:pricing(was), :pricing(now)) => now[seat] == was[seat]
    (:settled, :pricing(now)) => now[seat] == Sheet {}
    (:hunting(was), :hunting(now)) => now.slips[seat] == was.slips[seat]
    else => true
  }
}

// Someone who's there leaves or is cut off, and someone who isn't tries to come back.
fn Room.go_or_return(edit self, client: ClientId, edit rng: Rng) {
  if not @is_seated(client) {
    @come_back(client) catch _ {}  // No time passes here, so a sixth return is refused.
  } else if rng.chance(0.5) {
    @leave(client)
  } else {
    @cut_off(client)
  }
}

fn text_for(client: ClientId, notices: [Notice]) -> Text {
  notices.filter(each => each.client == client).map(each => each.text).join("")
}

// The tests of secrecy play one game in two worlds. All that's public or left to chance is the same
// in both, and only what the owner of a secret types in private differs.
type Person = Int where 0 <= it < 3

data World { owners_text: Text, rivals_notices: List<Notice> }

fn World.new(owner: Person, notices: [Notice]) -> World {
  World {
    owners_text: text_for(owner, notices),
    rivals_notices: notices.filter(each => each.client != owner),
  }
}

// Plays a round's pricing. Returns what was sent before the board, and the rivals' rows of it.
fn price_in_secret(seed: Int, owner: Person, secret: Int) -> (World, List<List<Quote>>) {
  with Random = FakeRandom { seed: u64.wrap(seed) } {
    var rng = random.new(seed), secret_rng = random.stream(seed, secret)
    var room = new_game(robot_count: rng.below(2)), sent = List<Notice>()
    round = rng.between(1, 3)
    while room.running().round < round { room.advance() }

    room.attempt(owner, "price a {secret} {secret}")
    for _ in 0..40 {
      if room.running().phase is not :pricing(_) { break }
      sent.append(room.take_notices())
      (client, line) = (rng.below(3), random_line(edit rng))
      if not room.is_seated(client) {
        if rng.chance(0.2) { room.go_or_return(client, edit rng) }
      } else if rng.chance(0.06) {
        room.go_or_return(client, edit rng)
      } else if client == owner and line.starts_with("price") {
        for _ in 0..secret_rng.below(3) {
          room.attempt(
            owner,
            "price {view.letter(secret_rng.below(5))} {random_quote(edit secret_rng)}",
          )
        }
      } else {
        // Everyone is told who is ready, so that has to succeed in both worlds.
        if client == owner and line == "ready" {
          room.attempt(owner, random_prices(edit secret_rng))
        }

        room.attempt(client, line)
      }
    }

    if room.running().phase is :pricing(_) {
      sent.append(room.take_notices())
      room.advance()
    }

    // What comes before the board, in the step that shows it, mustn't tell either.
    for notice in room.take_notices() {
      if notice.text.contains(": the hunt ==") { break }
      sent.push(notice)
    }

    var rows = copy room.hunt().market.quotes
    rows.remove(owner)
    (World(owner, sent), rows)
  }
}

test "sealed prices change nothing that a rival is sent, or that a robot posts" (
  seed: Int,
  owner: Person,
) {
  set_time_limit(120s)
  (one, rows) = price_in_secret(seed, owner, secret: 1)
  (other, other_rows) = price_in_secret(seed, owner, secret: 99)
  expect one.rivals_notices == other.rivals_notices and rows == other_rows
  expect one.owners_text != other.owners_text
}

// Plays a whole game, in which the owner only submits the bundles that both worlds agree on.
fn hunt_in_secret(seed: Int, owner: Person, secret: Int) -> World {
  with Random = FakeRandom { seed: u64.wrap(seed) } {
    var rng = random.new(seed), secret_rng = random.stream(seed, secret)
    var room = new_game(robot_count: rng.below(2))
    room.advance()
    room.send(owner, "buy {secret} a {people[(owner + 1) % 3]}")
    while room.game is not none {
      (client, line) = (rng.below(3), random_line(edit rng))
      if rng.chance(0.1) or not room.is_seated(client) {
        if rng.chance(0.2) { room.go_or_return(client, edit rng) } else { room.advance() }
      } else if client != owner {
        room.attempt(client, line)
      } else if line == "submit" {
        for each in ["clear", random_trade(edit rng), "submit"] { room.attempt(owner, each) }
      } else if line == "clear" or line.starts_with("buy") or line.starts_with("sell") {
        room.attempt(
          owner,
          if secret_rng.chance(0.2) { "clear" } else { random_trade(edit secret_rng) },
        )
      } else {
        room.attempt(owner, line)
      }
    }

    World(owner, room.take_notices())
  }
}

test "a slip that isn't placed changes nothing that a rival is sent" (seed: Int, owner: Person) {
  set_time_limit(120s)
  (one, other) = (hunt_in_secret(seed, owner, secret: 1), hunt_in_secret(seed, owner, secret: 3))
  expect one.rivals_notices == other.rivals_notices
  expect one.owners_text != other.owners_text
}

test "a look shows a player their own prices and slip, whoever is hunting" {
  var room = new_game()
  for client in 0..3 { room.send(client, "price a 1{client} 1{client}") }
  for client in 0..3 { expect room.scene(client).contains("  1{client}\n") }

  room.advance()
  for client in 0..3 {
    room.send(client, "buy {client + 1} b {people[(client + 1) % 3]}")
  }

  for client in 0..3 {
    expect room.scene(client).contains("Your slip:\n  buy {client + 1} B from ")
  }
}

test "a leaver doesn't unseal the prices while someone is still pricing" {
  var room = new_game(robot_count: 1)
  for line in ["price a 1 2 b 1 2 c 1 2 d 1 2 e 1 2", "ready"] { room.send(0, line) }
  room.leave(each(0, 1))
  expect room.running().phase is :pricing(_)
}

test "every race is shown from its start, the last one counts, and the next game starts afresh" {
  var room = new_game()
  while room.running().round < 3 or room.running().hunter() is none { room.advance() }
  (buyer, seller) = (room.hunt().turns[0], room.hunt().turns[1])
  for line in ["buy a {people[seller]}", "submit"] { room.send(buyer, line) }
  while room.game is not none { room.advance() }

  seen = text_for(0, room.take_notices())
  expect seen.count("After 2 rolls:") == 3
  last_race = seen.split_text("They finish").last() else panic("there was no race")
  expect last_race.contains(
    if last_race.contains("  A  TRUE") {
      "\n{people[buyer]} wins with 545 chips!\n"
    } else {
      "\n{people[seller]} wins with 555 chips!\n"
    }
  )

  room.send(0, "start")
  expect room.running().ledger.chips == [500, 500, 500]
}

test "a missed sure thing is at the player's own rivals' prices, and has up to three bets" {
  var rng = random.new(1), sizes = Set<Int>()
  for _ in 0..10 {
    var room = new_game()
    for client in 0..3 { room.send(client, random_prices(edit rng)) }
    while room.running().phase is not :racing(_) { room.advance() }
    for notice in room.take_notices() {
      if not notice.text.starts_with("You left a sure thing") { continue }
      expect not notice.text.contains(" {people[notice.client]} at ")
      sizes.add(notice.text.lines().size - 1)
    }
  }

  expect sizes.keys().max() == 3
}

// What a pest does over and over. Each time that they sit down, it may be on a new connection.
type Antic = sit_down | get_up | reconnect | say(Text)

fn random_antic(edit rng: Rng) -> Antic {
  match rng.below(5) {
    0 => :sit_down
    1 => :get_up
    2 => :reconnect
    else => :say(random_line(edit rng))
  }
}

test "whatever others keep doing, a quiet player is sent under 16 KB in 10 seconds" (seed: Int) {
  set_time_limit(120s)
  var rng = random.new(seed), room = Room("den"), pests: List<ClientId> = [1]
  room.join(0, "ann")
  room.join(1, "bo")
  if rng.chance(0.3) {
    room.send(0, "start")
    for _ in 0..rng.below(12) { room.advance() }
  }

  _ = room.take_notices()
  antics = List.filled_by(rng.between(1, 4), _ => random_antic(edit rng))
  var sent = 0
  for step in 2..1002 {
    match antics[step % antics.size] {
      :sit_down => {
        room.join(step, "pest{step}") catch _ { continue }
        pests.push(step)
      }
      :get_up => if pests.pop() is some(pest) and room.is_seated(pest) { room.leave(pest) }
      :reconnect => if pests.last() is some(pest) {
        seat = room.players.find_last_where(player => player.key is not none)
          else panic("a pest has a key")
        if room.game is not none and room.is_seated(pest) { room.cut_off(pest) }
        _ = room.rejoin(pest, room.players[seat].name, room.key_of(seat)) catch _ { none }
      }
      :say(line) => if pests.last() is some(pest) and room.is_seated(pest) {
        room.attempt(pest, line)
      }
    }

    _ = tasks.sleep(10ms)
    if room.is_due(Clock.monotonic()) { room.advance() }
    sent += text_for(0, room.take_notices()).size
  }

  expect sent < 16 << 10
}

test "a table's seats can change 30 times at once and then once a second, but anyone can leave" {
  var room = Room("den")
  for client, name in people { room.join(client, name) }
  for _ in 0..27 { room.send(0, "robots 1") }
  too_fast = Refused { reason: "The seats at table den are changing too fast. Try again soon." }
  expect room.send(1, "robots 2") fails too_fast
  expect room.join(3, "di") fails too_fast
  room.leave(2)

  _ = tasks.sleep(1s)
  room.join(3, "di")
  expect room.send(1, "robots 2") fails too_fast
  room.send(0, "start")
  expect room.names() == ["ann", "bo", "aesop", "di"]
}

fn Room.key_of(self, seat: Seat) -> Text { @players[seat].key?.text else panic("it's a robot's") }

// The person comes back under the id that they had before.
fn Room.come_back(edit self, seat: Seat) { _ = @rejoin(seat, people[seat], @key_of(seat)) }

test "someone who leaves and returns in their turn has until 2 minutes after it began" {
  var room = new_game()
  room.advance()
  (hunter, next, began) = (room.hunt().turns[0], room.hunt().turns[1], Clock.monotonic())
  room.send(hunter, "buy a {people[next]}")
  _ = tasks.sleep(10s)
  room.leave(hunter)
  _ = tasks.sleep(1s)
  room.come_back(hunter)
  expect room.deadline == began + 120s
  expect text_for(hunter, room.take_notices()).ends_with("109 seconds left.\nYou have no bets.\n")

  // The same goes for a turn that began as a robot's. A rival's return adds nothing to that.
  room.leave(next)
  _ = tasks.sleep(109s)
  room.advance()
  room.come_back(hunter)
  expect room.running().ledger.bets.is_empty() and room.deadline == began + 122s
  _ = tasks.sleep(1s)
  room.come_back(next)
  expect room.deadline == began + 240s
}

test "prices that a robot made final stand, and it doesn't price the next round" {
  var room = new_game()
  room.leave(0)
  sheet = room.sheets()[0]
  room.come_back(0)
  expect room.sheets()[0] == sheet
  expect room.send(0, "price a 1 2") fails Refused { reason: "Your prices are final." }
  while room.running().round == 1 { room.advance() }
  expect room.sheets()[0] == Sheet {} and room.running().ledger.chips == [500, 500, 500]
}

test "a robot that finds every claim priced just makes those prices final" {
  var room = new_game()
  room.send(0, "price a 1 2 b 3 4 c 5 6 d 7 8 e 9 10")
  sheet = room.sheets()[0]
  room.leave(0)
  expect room.sheets()[0] == Sheet { ..sheet, is_ready: true }
}

test "a seat takes 5 rejoins at once and then one a second, whatever others do" {
  var room = Room("den")
  for client, name in people { room.join(client, name) }
  for _ in 0..27 { room.send(1, "robots 1") }
  for _ in 0..5 {
    room.come_back(1)
    expect room.rejoin(9, "ann", room.key_of(1)) fails no_such_seat
  }

  too_often = Refused { reason: "That seat is being taken back too often. Try again soon." }
  for _ in 0..5 { room.come_back(0) }
  expect room.come_back(0) fails too_often
  expect room.rejoin(9, "ann", room.key_of(1)) fails no_such_seat
  _ = tasks.sleep(1s)
  room.come_back(0)
  expect room.come_back(0) fails too_often
}

// The most that a player can give and still pay, found by trying every finishing order.
fn spare_chips(held: Ledger, seat: Seat) -> Int {
  var spare = held.chips[seat]
  for order in orders.list {
    spare = min(spare, held.chips[seat] + bet.gain(held.bets, seat, order))
  }

  spare
}

// Gifts are often of all that's spare, so the robots have to play on among people with nothing.
test "in a whole game, a gift is made just when the rules allow, and changes only chips" (
  seed: Int,
) {
  set_time_limit(120s)
  var rng = random.new(seed), room = new_game(robot_count: 1)
  var round = 1, gifts = List.filled(3, 0)
  while room.game is not none {
    if room.running().round > round {
      round += 1
      gifts = List.filled(3, 0)
    }

    (giver, receiver) = (rng.below(3), rng.below(4))
    if rng.chance(0.3) {
      room.advance()
    } else if rng.chance(0.6) {
      for line in [random_trade(edit rng), "submit"] { room.attempt(giver, line) }
    } else {
      _ = room.take_notices()
      before = copy room
      var chips = copy before.running().ledger.chips
      spare = spare_chips(before.running().ledger, giver)
      amount = [spare, spare + 1, rng.between(1, 300)][rng.below(3)]
      is_in_time = match before.running().phase {
        :pricing(_) | :settled => true
        :hunting(_) => false
        :racing(_) => round < 3
      }

      is_allowed = is_in_time and 1 <= amount <= spare and giver != receiver and gifts[giver] < 3
      room.attempt(giver, "give {amount} to {room.players[receiver].name}")
      expect room.take_notices().map(each => each.client)
        == if is_allowed { [0, 1, 2] } else { [giver] }
      if is_allowed {
        gifts[giver] += 1
        chips[giver] -= amount
        chips[receiver] += amount
      }

      expect room.running().ledger.chips == chips and chips.all(count => count >= 0)
      expect room.running().ledger.bets == before.running().ledger.bets
      expect room.running().phase == before.running().phase and room.deadline == before.deadline
    }
  }
}

test "whatever people do, the win goes by the last board and the bets and bonuses since" (
  seed: Int,
) {
  set_time_limit(120s)
  var rng = random.new(seed), room = new_game(robot_count: rng.below(2))
  while room.running().round < 3 or room.running().hunter() is none { room.advance() }
  _ = room.take_notices()
  names = room.names()
  var chips = copy room.running().ledger.chips, latest = copy room.running()
  while room.game is not none {
    latest = room.running()
    client = rng.below(3)
    if rng.chance(0.05) {
      room.advance()
    } else if client > 0 and (rng.chance(0.05) or not room.is_seated(client)) {
      room.go_or_return(client, edit rng)
    } else {
      room.attempt(client, random_line(edit rng))
    }
  }

  :racing(ended) = latest.phase else panic("a game ends with a race")
  seen = room.take_notices().filter(each => each.client == 0).map(each => each.text)
  for seat, name in names {
    bonuses = seen.count(text => text.starts_with("{name} places") and text.contains("SURE THING"))
    chips[seat] += 50 * bonuses + bet.gain(latest.ledger.bets, seat, ended.order)
  }

  expect seen.any(text => text.starts_with(view.winners(names, chips)))
}

// Gifts often leave a player with next to nothing, and time often stops just short of a deadline.
test "in all that a game says, a noun is singular just when it follows a 1" (seed: Int) {
  set_time_limit(120s)
  var rng = random.new(seed), room = new_game()
  while room.game is not none {
    client = rng.below(3)
    if rng.chance(0.3) {
      room.advance()
    } else if rng.chance(0.3) {
      _ = tasks.sleep(room.due_at() - Clock.monotonic() - 1s * rng.below(3))
    } else {
      amount = spare_chips(room.running().ledger, client) - rng.between(-1, 2)
      gift = "give {amount} to {people[rng.below(3)]}"
      for line in [gift, "look", random_line(edit rng)] { room.attempt(client, line) }
    }
  }

  nouns = ["chip", "ticket", "second", "gift", "roll", "robot"]
  for line in text_for(0, room.take_notices()).lines() {
    words = line.words().map(word => word.trim_chars(ascii_set(".,!")))
    for at in 1..words.size {
      if words[at - 1].to_int() is some(count) and nouns.has(words[at].trim_suffix("s")) {
        expect words[at].ends_with("s") == (count != 1)
      }
    }
  }
}
