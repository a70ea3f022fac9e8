// One table: who sits at it, the pace of its game, and what each player is told.
part room/seating, room/holds, room/deadline, room/notices, room/secrecy

import random { Rng }
import rate_limit { Bucket, BucketLimit }
import ./bet { Seat }
import ./command { Move, Name, Refused, Trade, no_such_seat }
import ./finder
import ./game { Game, Hunt, Sheet, is_same_apart_from }
import ./ledger { Amount, is_gift }
import ./manual
import ./market { Leg, Offer, Quote, Slot }
import ./race { Race }
import ./robot
import ./seat_key { SeatKey }
import ./view

pub type ClientId = Int

// Someone who leaves during a game keeps their seat until it ends, since their bets stand. A
// robot plays it for them. If they were cut off, it's first held for a while.
type Occupant = person(ClientId) | held(until: MonotonicTime) | robot | departed

data Player {
  name: Name,
  occupant: Occupant,
  key: SeatKey?,  // A robot's own seat has none.
  rejoins: Bucket,
}

fn Player.new(name: Name, occupant: Occupant, take key: SeatKey?) -> Player {
  Player { name, occupant, key, rejoins: Bucket.full(rejoining_pace, Clock.monotonic()) }
}

// The game treats a held seat as a silent person.
fn Player.is_person(self) -> Bool { @occupant is :person(_) | :held(_) }

pub type Room {
  name: Name,
  seating_changes: Bucket,
  players: List<Player> = [],  // by seat
  game: Game? = none,
  deadline: MonotonicTime? = none,    // when the game moves on by itself
  turn_began: MonotonicTime? = none,  // for the latest turn
  rolls_shown: Int = 0,               // of the race that's being run
  notices: List<Notice> = [],
}
  // Nothing that a player does can buy time. Only a new stage of the game gets a later deadline,
  // except that `rejoin` gives back what a robot would have cut from a turn.
  claim every pub method except [advance, end_game, rejoin] {
    if old @game is some(before) and old @deadline is some(limit) {
      @game is some(after)
        and @deadline is some(deadline)
        and (deadline <= limit or before.stage().is_before(after.stage()))
    }
  }

  // Even then, a turn ends within 2 minutes of its start, and its start never moves.
  claim every pub method {
    if is_within_turn_limit(old self) { is_within_turn_limit(self) }
  }
  claim every pub method {
    if old @game is some(before) and @game is some(after) and after.stage() == before.stage() {
      @turn_began == old @turn_began
    }
  }

  // There's no other way for a client to get a seat, or for their name or key to change.
  claim every pub method except [join, rejoin] {
    every player in @players {
      player.occupant is not :person(_) or (old @players).has(player)
    }
  }

spec fn has_moved_on(was: Room, now: Room) -> Bool {
  was.game is some(before)
    and now.game is some(after)
    and now.deadline is not none
    and is_within_turn_limit(now)
    and before.stage().is_before(after.stage())
}

pub fn Room.new(name: Name) -> Room {
  Room { name, seating_changes: Bucket.full(seating_pace, Clock.monotonic()) }
}

// If this fails, the caller has to discard the room's changes.
pub fn Room.play(edit self, client: ClientId, move: Move) fails Refused {
  claim if old @game is some(before) {
    @players == old @players
      and @game is some(after)
      and (move is :submit | :give(_, _) or after.ledger == before.ledger)
  }

  // A gift goes from its sender's own seat to the one that they named, and takes nobody's time.
  claim if move is :give(amount, name) and old @game is some(before) {
    @game is some(after)
      and after.phase == before.phase
      and @deadline == old @deadline
      and (succeeds or (after == before and @notices == old @notices))
      and @players.find_where(player => player.occupant == :person(client)) is some(giver)
      and if @players.find_where(player => player.name == name) is some(receiver) {
        succeeds == before.allows_gift(giver, receiver, amount)
          and (fails or is_gift(giver, receiver, amount, before.ledger, after.ledger))
      } else {
        fails
      }
  }

  // No move costs anyone else a chip.
  claim if old @game is some(before) and @game is some(after) {
    every seat, chips in before.ledger.chips {
      after.ledger.chips[seat] >= chips or @players.get(seat)?.occupant == :person(client)
    }
  }

  // The only move that unseals the prices is the last player's `ready`.
  claim if old @game is some(before) and before.phase is :pricing(sheets) and @game is some(after) {
    after.phase is :pricing(_)
      or (move is :ready and every seat, sheet in sheets {
        sheet.is_ready or @players.get(seat)?.occupant == :person(client)
      })
  }

  // Nobody can place a rival's slip, or end a rival's turn.
  claim if old @game is some(before) and before.hunter() is some(hunter) {
    @players.get(hunter)?.occupant == :person(client)
      or (@game is some(after)
        and after.ledger == before.ledger
        and after.stage() == before.stage())
  }

  seat = @seat_of(client)
  if @game is none and move is not (:look | :robots(_) | :start) {
    fail Refused { reason: "The game hasn't started. Type start." }
  }

  {
    match move {
      :look => @tell(seat, @scene(seat))
      :bets => @tell(seat, @bets(seat))
      :robots(count) => @seat_robots(count)
      :start => @start()
      :price(quotes) => @post(seat, quotes)
      :ready => @declare_ready(seat)
      :trade(trade) => @add_to_slip(seat, trade)
      :clear => @clear_slip(seat)
      :submit => @submit(seat)
      :pass => @pass(seat, "passes")
      :give(amount, receiver) => @give(seat, receiver, amount)
    }
  } catch game.Refusal(refusal) {
    fail Refused { reason: view.refusal(@names(), refusal) }
  }
}

// Moves the game on, once its deadline has passed.
pub fn Room.advance(edit self) {
  // Only a race stays in its stage, to show its next picture, and only the third ends the game.
  claim old @game is some(before)
    and if @game is some(after) {
      before.stage().is_before(after.stage()) or (before.phase is :racing(_) and after == before)
    } else {
      before.stage() == :racing(3)
    }

  // A person whose time runs out is never made to bet, even if they're cut off.
  claim if old @game is some(before)
      and before.hunter() is some(hunter)
      and (old @players).get(hunter)?.occupant is some(:person(_) | :held(_)) {
    @game is some(after) and after.ledger == before.ledger
  }

  // This is where robots move, and they never give.
  claim Game.give never called

  match @running().phase {
    :pricing(_) => @begin_hunt()
    :hunting(hunt) => @finish_turn(hunt.turns[0]) catch e {
      panic("a forced move was refused: {e}")
    }
    :racing(running_race) => @show_race(running_race)
    :settled => @next_round()
  }
}

pub fn Room.end_game(edit self, last_words: Str) {
  @game = none
  @deadline = none
  @players.retain(player => player.occupant is :person(_) | :robot)
  @announce("{last_words}{@seating()}Type start to play again.\n")
}

fn Room.check_not_started(self) fails Refused {
  if @game is not none { fail Refused { reason: "The game has already started." } }
}

fn Room.start(edit self) fails Refused {
  @check_not_started()
  if @players.size < 2 {
    fail Refused { reason: "You need a rival. Wait for one, or type robots 2." }
  }

  var rng = fresh_rng()
  @game = Game(@players.size, edit rng)
  @announce("\n{manual.form_guide}")
  @begin_pricing()
}

fn Room.begin_pricing(edit self) {
  @allow(pricing_time)
  @price_for_robots()
  for seat in 0..@players.size { @tell(seat, @scene(seat)) }
}

// A robot keeps any prices that were posted by the person whose seat it took.
fn Room.price_for_robots(edit self) {
  claim old @game is some(before) and @game is some(after) and after.stage() == before.stage()
  claim keeps_peoples_sheets(old self, self)

  var rng = fresh_rng()
  for seat, sheet in copy @sheets() {
    if @players[seat].is_person() or sheet.is_ready { continue }
    edit current = @running()
    {
      for slot, posted in sheet.quotes {
        if posted is none {
          current.post(seat, slot, robot.quote(current.cards[slot], edit rng))
        }
      }

      current.declare_ready(seat)
    } catch e {
      panic("a robot's prices were refused: {e}")
    }
  }
}

spec fn keeps_peoples_sheets(was: Room, now: Room) -> Bool {
  was.game?.phase is some(:pricing(before))
    and now.game?.phase is some(:pricing(after))
    and after.size == before.size
    and every seat, player in was.players {
      player.occupant is not (:person(_) | :held(_)) or after.get(seat) == before.get(seat)
    }
}

fn Room.post(edit self, seat: Seat, quotes: [(Slot, Quote)]) {
  claim if succeeds and @players[seat].occupant is :person(client) {
    @game is some(current)
      and current.phase is :pricing(sheets)
      and @notices
        == old @notices + [Notice { client, text: view.sheet(current.cards, sheets[seat]) }]
  }

  @running().post_all(seat, quotes)
  @tell(seat, view.sheet(@running().cards, @sheets()[seat]))
}

fn Room.declare_ready(edit self, seat: Seat) {
  @running().declare_ready(seat)
  @announce("{@players[seat].name} is ready.\n")
  @begin_hunt_if_ready()
}

fn Room.begin_hunt_if_ready(edit self) {
  if @sheets().all(sheet => sheet.is_ready) { @begin_hunt() }
}

fn Room.begin_hunt(edit self) {
  claim has_moved_on(old self, self) and @game?.ledger == old @game?.ledger

  var rng = fresh_rng()
  @running().open_market(edit rng)
  @announce(@board() + "Turns: {@hunt().turns.map(seat => @players[seat].name).join(", ")}.\n")
  @begin_turn()
}

fn Room.begin_turn(edit self) {
  proved require @game is some(current) and current.phase is :hunting(_)
  claim @players == old @players and @deadline is not none and is_within_turn_limit(self)
  claim old @game is some(before)
    and @game is some(after)
    and after.ledger == before.ledger
    and (after == before or before.stage().is_before(after.stage()))

  hunter = @running().hunter() else return @begin_race()
  now = Clock.monotonic()
  @turn_began = now
  @deadline = now + if @players[hunter].is_person() { turn_time } else { robot_time }
  for seat in 0..@players.size {
    // The hunter has only just seen the board, unless a bundle has changed it.
    has_changed = seat == hunter and not @hunt().market.taken.is_empty()
    @tell(seat, if has_changed { @scene(seat) } else { @turn_prompt(seat) })
  }
}

// Ends a turn whose time is up, which is when a robot moves.
fn Room.finish_turn(edit self, seat: Seat) {
  claim if succeeds { has_moved_on(old self, self) }

  if @players[seat].is_person() { return @pass(seat, "runs out of time") }

  var rng = fresh_rng()
  legs = robot.bundle(@hunt().market, @running().ledger, seat, edit rng)
  if legs.is_empty() { return @pass(seat, "passes") }
  @running().clear_slip(seat)
  for leg in legs { @running().add_leg(seat, leg) }
  @submit(seat)
}

fn Room.add_to_slip(edit self, seat: Seat, trade: Trade) {
  Trade { side, tickets, slot, maker: name } = trade
  maker = @seat_named(name)
  @running().add_leg(seat, Leg { offer: Offer { side, slot, maker }, tickets })
  @tell(seat, @slip(seat))
}

fn Room.clear_slip(edit self, seat: Seat) {
  @running().clear_slip(seat)
  @tell(seat, @slip(seat))
}

fn Room.submit(edit self, seat: Seat) {
  claim if succeeds { has_moved_on(old self, self) }

  placed = @running().submit(seat)
  @announce(view.verdict(@hunt().market, @names(), seat, placed))
  @begin_turn()
}

fn Room.pass(edit self, seat: Seat, verb: Str) {
  claim if succeeds { has_moved_on(old self, self) }

  @running().pass(seat)
  @announce("{@players[seat].name} {verb}.\n")
  @begin_turn()
}

fn Room.give(edit self, giver: Seat, name: Name, amount: Amount) {
  claim if succeeds {
    @game is some(current)
      and @names().find(name) is some(receiver)
      and @notices
        == old @notices + to_everyone(
          @players,
          view.gift(@names(), current.ledger.chips, giver, receiver, amount),
        )
  }

  receiver = @seat_named(name)
  @running().give(giver, receiver, amount)
  @announce(view.gift(@names(), @running().ledger.chips, giver, receiver, amount))
}

// Now that it's too late to use them, shows each person a sure thing that was still on offer.
fn Room.reveal_missed(edit self) {
  for seat in 0..@players.size {
    if not @players[seat].is_person() { continue }
    find = finder.sure_thing(@hunt().market, @running().ledger, seat, max_legs: 3) else continue
    @tell(seat, view.missed(@hunt().market, @names(), find))
  }
}

fn Room.begin_race(edit self) {
  proved require @game is some(current) and current.is_betting_over()

  @reveal_missed()
  var rng = fresh_rng()
  @running().run_race(edit rng)
  @rolls_shown = 0
  @allow(picture_time)
  @announce(view.round_heading(@running(), "the race") + "No more bets. They're off!\n")
}

fn Room.show_race(edit self, race: Race) {
  if race.is_decided_after(@rolls_shown) { return @settle(race) }
  @rolls_shown += view.rolls_per_picture
  @allow(picture_time)
  @announce(view.track(race, @rolls_shown))
}

fn Room.settle(edit self, race: Race) {
  before = @running().ledger.chips
  @running().settle()
  after = @running().ledger.chips
  @announce(view.results(@running().cards, race.order) + view.standings(@names(), before, after))
  if @running().is_over() { return @end_game(view.winners(@names(), after)) }
  @allow(results_time)
}

fn Room.next_round(edit self) {
  var rng = fresh_rng()
  @running().next_round(edit rng)
  @begin_pricing()
}

fn Room.sheets(self) -> [Sheet] {
  :pricing(sheets) = @running().phase else panic("this is only called during the pricing")
  sheets
}

fn Room.hunt(self) -> read Hunt {
  :hunting(hunt) = @running().phase else panic("this is only called during a hunt")
  hunt
}

fn Room.running(self) -> edit Game { @game else panic("this is only called during a game") }

// Each draw has a seed of its own, so nothing that players have seen tells them the next dice.
fn fresh_rng() -> Rng {
  claim any Random.below(limit) returned seed {
    limit >= 1 << 62 and identical(result, random.new(seed))
  }

  random.new(Random.below(Int.max_value()))
}
