// One table. This file has its state, and the two things that drive its game: a player's move and
// a deadline that has passed. Each part has one of the jobs that those lead to.
part room/seating, room/holds, room/rounds, room/deadline, room/notices, room/secrecy

import random { Rng }
import rate_limit { Bucket, BucketLimit }
import ./bet { Seat }
import ./command { Move, Name, Refused, Trade, no_such_seat }
import ./finder
import ./game { Game, Hunt, Sheet, is_same_apart_from }
import ./ledger { Amount, is_gift }
import ./manual
import ./market { Leg, Offer, Quote, Slot }
import ./race { Race }
import ./robot
import ./seat_key { SeatKey }
import ./view

pub type ClientId = Int

// Someone who leaves during a game keeps their seat until it ends, since their bets stand. A
// robot plays it for them. If they were cut off, it's first held for a while.
type Occupant = person(ClientId) | held(until: MonotonicTime) | robot | departed

data Player {
  name: Name,
  occupant: Occupant,
  key: SeatKey?,  // A robot's own seat has none.
  rejoins: Bucket,
}

fn Player.new(name: Name, occupant: Occupant, take key: SeatKey?) -> Player {
  Player { name, occupant, key, rejoins: Bucket.full(rejoining_pace, Clock.monotonic()) }
}

// The game treats a held seat as a silent person.
fn Player.is_person(self) -> Bool { @occupant is :person(_) | :held(_) }

pub type Room {
  name: Name,
  table_allowance: Bucket,     // the seat changes that it has left
  players: List<Player> = [],  // by seat
  game: Game? = none,
  deadline: MonotonicTime? = none,    // when the game moves on by itself
  turn_began: MonotonicTime? = none,  // for the latest turn
  rolls_shown: Int = 0,               // of the race that's being run
  notices: List<Notice> = [],
}
  // Nothing that a player does can buy time. Only a new stage of the game gets a later deadline,
  // except that `rejoin` gives back what a robot would have cut from a turn.
  claim every pub method except [advance, end_game, rejoin] {
    if old @game is some(before) and old @deadline is some(limit) {
      @game is some(after)
        and @deadline is some(deadline)
        and (deadline <= limit or before.stage().is_before(after.stage()))
    }
  }

  // Even then, a turn ends within 2 minutes of its start, and its start never moves.
  claim every pub method {
    if is_within_turn_limit(old self) { is_within_turn_limit(self) }
  }
  claim every pub method {
    if old @game is some(before) and @game is some(after) and after.stage() == before.stage() {
      @turn_began == old @turn_began
    }
  }

  // There's no other way for a client to get a seat, or for their name or key to change.
  claim every pub method except [join, rejoin] {
    every player in @players {
      player.occupant is not :person(_) or (old @players).has(player)
    }
  }

pub fn Room.new(name: Name) -> Room {
  Room { name, table_allowance: Bucket.full(table_seating_pace, Clock.monotonic()) }
}

// If this fails, the caller has to discard the room's changes.
pub fn Room.play(edit self, client: ClientId, move: Move) fails Refused {
  claim if old @game is some(before) {
    @players == old @players
      and @game is some(after)
      and (move is :submit | :give(_, _) or after.ledger == before.ledger)
  }

  // A gift goes from its sender's own seat to the one that they named, and takes nobody's time.
  claim if move is :give(amount, name) and old @game is some(before) {
    @game is some(after)
      and after.phase == before.phase
      and @deadline == old @deadline
      and (succeeds or (after == before and @notices == old @notices))
      and seat_of_client(self, client) is some(giver)
      and if @players.find_where(player => player.name == name) is some(receiver) {
        succeeds == before.allows_gift(giver, receiver, amount)
          and (fails or is_gift(giver, receiver, amount, before.ledger, after.ledger))
      } else {
        fails
      }
  }

  // No move costs anyone else a chip.
  claim if old @game is some(before) and @game is some(after) {
    every seat, chips in before.ledger.chips {
      after.ledger.chips[seat] >= chips or sits_at(self, client, seat)
    }
  }

  // The only move that unseals the prices is the last player's `ready`.
  claim if old @game is some(before) and before.phase is :pricing(sheets) and @game is some(after) {
    after.phase is :pricing(_)
      or (move is :ready
        and every seat, sheet in sheets { sheet.is_ready or sits_at(self, client, seat) })
  }

  // Nobody can place a rival's slip, or end a rival's turn.
  claim if old @game is some(before) and before.hunter() is some(hunter) {
    sits_at(self, client, hunter)
      or (@game is some(after)
        and after.ledger == before.ledger
        and after.stage() == before.stage())
  }

  seat = @seat_of(client)
  if @game is none and move is not (:look | :robots(_) | :start) { fail view.not_started }

  {
    match move {
      :look => @tell(seat, @scene(seat))
      :bets => @tell(seat, @bets(seat))
      :robots(count) => @seat_robots(count)
      :start => @start()
      :price(quotes) => @post(seat, quotes)
      :ready => @declare_ready(seat)
      :trade(trade) => @add_to_slip(seat, trade)
      :clear => @clear_slip(seat)
      :submit => @submit(seat)
      :pass => @pass(seat)
      :give(amount, receiver) => @give(seat, receiver, amount)
    }
  } catch game.Refusal(refusal) {
    fail Refused { reason: view.refusal(@names(), refusal) }
  }
}

fn Room.give(edit self, giver: Seat, name: Name, amount: Amount) {
  claim if succeeds {
    @game is some(current)
      and @names().find(name) is some(receiver)
      and @notices
        == old @notices + to_everyone(
          @players,
          view.gift(@names(), current.ledger.chips, giver, receiver, amount),
        )
  }

  receiver = @seat_named(name)
  @running().give(giver, receiver, amount)
  @announce(view.gift(@names(), @running().ledger.chips, giver, receiver, amount))
}

// Moves the game on, once its deadline has passed.
pub fn Room.advance(edit self) {
  // Only a race stays in its stage, to show its next picture, and only the third ends the game.
  claim old @game is some(before)
    and if @game is some(after) {
      before.stage().is_before(after.stage()) or (before.phase is :racing(_) and after == before)
    } else {
      before.stage() == :racing(3)
    }

  // A person whose time runs out is never made to bet, even if they're cut off.
  claim if old @game is some(before)
      and before.hunter() is some(hunter)
      and (old @players).get(hunter)?.occupant is some(:person(_) | :held(_)) {
    @game is some(after) and after.ledger == before.ledger
  }

  // This is where robots move, and they never give.
  claim Game.give never called

  match @running().phase {
    :pricing(_) => @begin_hunt()
    :hunting(hunt) => @finish_turn(hunt.turns[0]) catch e {
      panic("a forced move was refused: {e}")
    }
    :racing(running_race) => @show_race(running_race)
    :settled => @next_round()
  }
}

fn Room.running(self) -> edit Game { @game else panic("this is only called during a game") }

fn Room.sheets(self) -> [Sheet] {
  :pricing(sheets) = @running().phase else panic("this is only called during the pricing")
  sheets
}

fn Room.hunt(self) -> read Hunt {
  :hunting(hunt) = @running().phase else panic("this is only called during a hunt")
  hunt
}
