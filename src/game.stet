// The course of a game. Each round goes from pricing to hunting to the race, and is then settled.
import random { Rng }
import ./bet { Bet, Seat, net_gain }
import ./card { Card, hand_size }
import ./ledger { Amount, Ledger, Shortfall, Unaffordable, can_all_pay, can_spare, is_gift }
import ./market {
  Leg, Market, Offer, Quote, Slot, Unavailable, is_as_posted, is_on_offer, tickets_asked,
}
import ./order { Order }
import ./race { Race }

pub const round_count = 3
pub const gifts_per_round = 3

// What's posted for a card that its bookmaker didn't price in time.
pub const coin_toss: Quote = Quote { bid: 45, ask: 55 }

// A player's prices, while they're still secret.
pub data Sheet { quotes: [Quote?; hand_size] = [none; hand_size], is_ready: Bool = false }

pub data Hunt {
  market: Market,
  turns: List<Seat>,       // those still to come, beginning with the current one
  slips: List<List<Leg>>,  // the bundle that each seat is assembling
}

pub type Phase = pricing(List<Sheet>) | hunting(Hunt) | racing(Race) | settled

pub type Game {
  pub readonly ledger: Ledger,
  pub readonly round: Int,
  pub readonly cards: List<Card>,
  pub readonly phase: Phase,
  pub readonly gifts_made: List<Int>,  // by seat, in this round
}
  // A bet only stands from its hunt to its race, so none is left over for another round.
  claim if @phase is :pricing(_) | :settled { @ledger.bets.is_empty() }
  // Bets are placed on the cards that were priced, and that the results are read from.
  claim if @phase is :hunting(hunt) { hunt.market.cards == @cards }
  // Only a bundle, a gift and settling can move a chip or touch a bet. Those three say exactly how.
  claim every method except [submit, give, settle] { @ledger == old @ledger }
  // Rivals can count on the chips behind a price: while the betting is open, nobody's go down.
  claim every method {
    if old @phase is :hunting(_) {
      every seat, chips in (old @ledger).chips { @ledger.chips[seat] >= chips }
    }
  }
  // Once the last hunt begins, only bets and bonuses change who wins.
  claim every method except [submit, settle] {
    if old @round == 3 and old @phase is not :pricing(_) { @ledger == old @ledger }
  }
  claim every method except [give, next_round] { @gifts_made == old @gifts_made }
  claim every method except [next_round] { @round == old @round and @cards == old @cards }
  // A game never skips a stage or goes back to one, so a race can't be rerun or left unsettled.
  claim every method {
    @stage() == (old self).stage() or follows((old self).stage(), @stage())
  }

// Each stage has a time limit of its own. A turn is told from the others by how many are left.
pub type Stage =
  | pricing(round: Int)
  | turn(round: Int, left: Int)
  | racing(round: Int)
  | settled(round: Int)

pub spec fn Game.stage(self) -> Stage {
  match @phase {
    :pricing(_) => :pricing(@round)
    :hunting(hunt) => :turn(@round, hunt.turns.size)
    :racing(_) => :racing(@round)
    :settled => :settled(@round)
  }
}

// `other` comes later in the same round, or else begins a later one.
pub spec fn Stage.is_before(self, other: Stage) -> Bool {
  match (self, other) {
    (:pricing(round), :turn(same, _) | :racing(same)) => round == same
    (:turn(round, left), :turn(same, fewer)) => round == same and fewer < left
    (:turn(round, _), :racing(same)) | (:racing(round), :settled(same)) => round == same
    (:settled(round), :pricing(next)) => round < next
    else => false
  }
}

spec fn follows(before: Stage, after: Stage) -> Bool {
  match before {
    :pricing(round) => after is :turn(same, _) and same == round
    :turn(round, 0) => after == :racing(round)
    :turn(round, left) => after is :turn(same, fewer) and same == round and fewer == left - 1
    :racing(round) => after == :settled(round)
    :settled(round) => round < 3 and after is :pricing(next) and next == round + 1
  }
}

pub type Refusal =
  | not_pricing
  | already_ready
  | unpriced(Slot)
  | not_hunting
  | not_your_turn
  | empty_slip
  | unavailable(Unavailable)
  | cannot_pay(Shortfall)
  | gift_to_self
  | gifts_over
  | betting_open
  | out_of_gifts
  | cannot_give(Unaffordable)

// A bundle that was accepted.
pub data Placed { legs: List<Leg>, bets: List<Bet>, is_sure_thing: Bool }

pub fn Game.new(seat_count: Size, edit rng: Rng) -> Game {
  claim result.ledger.chips.size == seat_count and result.ledger.chips.all(chips => chips == 500)
  claim result.stage() == :pricing(1) and result.gifts_made.all(count => count == 0)

  Game {
    ledger: Ledger(seat_count),
    round: 1,
    cards: card.draw(edit rng),
    phase: blank_sheets(seat_count),
    gifts_made: List.filled(seat_count, 0),
  }
}

fn blank_sheets(seat_count: Size) -> Phase { :pricing(List.filled(seat_count, Sheet {})) }

// Posts some of a player's prices. If a card is named twice, the later price stands.
pub fn Game.post(edit self, seat: Seat, quotes: [(Slot, Quote)]) fails Refusal {
  claim if old @phase is :pricing(before) {
    if before[seat].is_ready {
      fails :already_ready and self == old self
    } else {
      succeeds
        and @phase is :pricing(after)
        and is_same_apart_from(seat, before, after)
        and after[seat] == with_quotes(before[seat], quotes)
    }
  } else {
    fails :not_pricing and self == old self
  }

  edit sheet = @phase.open_sheet(seat)
  for (slot, quote) in quotes { sheet.quotes[slot] = quote }
}

pub spec fn with_quotes(sheet: Sheet, quotes: [(Slot, Quote)]) -> Sheet {
  claim result.is_ready == sheet.is_ready

  (slot, quote) = quotes.last() else return sheet
  var changed = with_quotes(sheet, quotes[..quotes.size - 1])
  changed.quotes[slot] = quote
  changed
}

// Makes a player's prices final.
pub fn Game.declare_ready(edit self, seat: Seat) fails Refusal {
  claim succeeds
    == (old @phase is :pricing(before)
      and not before[seat].is_ready
      and before[seat].quotes.all(quote => quote is not none))

  claim if fails { self == old self }
  claim if succeeds {
    old @phase is :pricing(before)
      and @phase == :pricing(before.with_item_at(seat, Sheet { ..before[seat], is_ready: true }))
  }

  edit sheet = @phase.open_sheet(seat)
  if sheet.quotes.find_where(quote => quote is none) is some(slot) { fail Refusal.unpriced(slot) }
  sheet.is_ready = true
}

pub spec fn is_same_apart_from<T: Exact>(seat: Int, before: [T], after: [T]) -> Bool {
  after.size == before.size
    and every other in 0..before.size { other == seat or identical(after[other], before[other]) }
}

fn Phase.open_sheet(edit self, seat: Seat) -> edit Sheet fails Refusal {
  :pricing(sheets) = edit self else fail Refusal.not_pricing
  if sheets[seat].is_ready { fail Refusal.already_ready }
  sheets[seat]
}

// Everyone gets two turns. The poorest goes first, and the second lap is in the opposite order.
pub fn Game.open_market(edit self, edit rng: Rng) {
  // Each bookmaker's row of the board has their own prices, with all of the tickets still to go.
  claim old @phase is :pricing(sheets)
    and @phase is :hunting(hunt)
    and hunt.market.taken.is_empty()
    and hunt.market.quotes.size == sheets.size
    and every seat, sheet in sheets {
      every slot, posted in sheet.quotes {
        hunt.market.quotes[seat].get(slot) == (posted else Quote { bid: 45, ask: 55 })
      }
    }

  claim old @phase is :pricing(sheets)
    and @phase is :hunting(hunt)
    and hunt.turns.size == 2 * sheets.size
    and hunt.slips.all(slip => slip.is_empty())

  :pricing(sheets) = @phase else panic("a market opens after the pricing")
  quotes = sheets.map(sheet => sheet.quotes.map(quote => quote else coin_toss))

  var lap = List.filled_by(sheets.size, seat => Seat(seat))
  rng.shuffle(edit lap)
  lap.sort_by(seat => @ledger.chips[seat])

  slips = List.filled(lap.size, List<Leg>())
  @phase = :hunting(Hunt { market: Market(@cards, quotes), turns: lap + lap.reversed(), slips })
}

// Whose turn it is, if it's anyone's.
pub fn Game.hunter(self) -> Seat? {
  :hunting(hunt) = @phase else return none
  hunt.turns.first()
}

// A player may assemble a bundle at any time in the hunt. It holds no tickets until it's accepted.
pub fn Game.add_leg(edit self, seat: Seat, leg: Leg) fails Refusal {
  claim succeeds
    == (old @phase is :hunting(before)
      and is_on_offer(before.market, seat, before.slips[seat] + [leg]))
  claim if fails { self == old self } else { only_changes_slip(seat, old self, self) }
  claim if succeeds and old @phase is :hunting(before) and @phase is :hunting(after) {
    every offer: Offer {
      tickets_asked(after.slips[seat], offer) == tickets_asked(before.slips[seat] + [leg], offer)
    }
  }

  :hunting(hunt) = edit @phase else fail Refusal.not_hunting
  edit slip = hunt.slips[seat]
  if hunt.market.obstacle(seat, slip + [leg]) is some(obstacle) {
    fail Refusal.unavailable(obstacle)
  }

  merge_into(edit slip, leg)
}

fn merge_into(edit slip: List<Leg>, leg: Leg) {
  if edit slip.first_where(each => each.offer == leg.offer) is some(same) {
    same.tickets += leg.tickets
  } else {
    slip.push(leg)
  }
}

pub fn Game.clear_slip(edit self, seat: Seat) fails Refusal {
  claim succeeds == (@phase is :hunting(after) and after.slips[seat].is_empty())
  claim if fails { self == old self } else { only_changes_slip(seat, old self, self) }

  :hunting(hunt) = edit @phase else fail Refusal.not_hunting
  hunt.slips[seat].clear()
}

spec fn only_changes_slip(seat: Int, was: Game, now: Game) -> Bool {
  was.phase is :hunting(before)
    and now.phase is :hunting(after)
    and after.market == before.market
    and after.turns == before.turns
    and is_same_apart_from(seat, before.slips, after.slips)
}

// Places the bundle on a player's slip, which ends their turn.
pub fn Game.submit(edit self, seat: Seat) -> Placed fails Refusal {
  // There's no other reason to refuse a bundle.
  claim succeeds
    == (old @phase is :hunting(before)
      and before.turns.first() == seat
      and not before.slips[seat].is_empty()
      and is_on_offer(before.market, seat, before.slips[seat])
      and can_all_pay(
        old @ledger.chips,
        old @ledger.bets + before.market.bets_for(seat, before.slips[seat]),
      ))

  claim if fails { self == old self }
  claim if succeeds { @ledger.bets == old @ledger.bets + result.bets }
  claim if succeeds {
    old @phase is :hunting(before)
      and @phase is :hunting(after)
      and result.legs == before.slips[seat]
      and after.market.taken == before.market.taken + result.legs
      and after.market.quotes == before.market.quotes
      and after.market.cards == before.market.cards
      and after.turns == before.turns[1..]
      and after.slips == before.slips.with_item_at(seat, [])
  }

  claim if succeeds and old @phase is :hunting(before) {
    result.bets.size == result.legs.size and every at, leg in result.legs {
      leg.offer.maker != seat and is_as_posted(before.market, seat, leg, result.bets[at])
    }
  }

  claim if succeeds {
    result.is_sure_thing == every order: Order { net_gain(result.bets, seat, order) > 0 }
  }

  // The only chips that move are the 50 that the hunter earns for a sure thing.
  claim @ledger.chips.size == (old @ledger).chips.size
  claim if succeeds {
    every each, chips in @ledger.chips {
      chips
        == (old @ledger).chips[each] + if each == seat and result.is_sure_thing { 50 } else { 0 }
    }
  }

  @check_turn(seat)
  :hunting(hunt) = edit @phase else panic("there are only turns in a hunt")
  legs = hunt.slips[seat]
  if legs.is_empty() { fail Refusal.empty_slip }

  // The market only changes once the ledger has agreed too.
  var market = copy hunt.market
  market.fill(seat, legs) catch obstacle { fail Refusal.unavailable(obstacle) }
  bets = market.bets_for(seat, legs)

  // allow(slow-guard): testing the seats costs far less than checking 120 finishing orders.
  is_sure_thing = @ledger.accept(seat, bets) catch shortfall { fail Refusal.cannot_pay(shortfall) }

  hunt.market = market
  hunt.slips[seat].clear()
  _ = hunt.turns.remove(0)
  Placed { legs, bets, is_sure_thing }
}

pub fn Game.pass(edit self, seat: Seat) fails Refusal {
  claim succeeds == (old @phase is :hunting(before) and before.turns.first() == seat)
  claim if fails { self == old self }
  claim if succeeds {
    old @phase is :hunting(before)
      and @phase is :hunting(after)
      and after.market == before.market
      and after.slips == before.slips
      and after.turns == before.turns[1..]
  }

  @check_turn(seat)
  :hunting(hunt) = edit @phase else panic("there are only turns in a hunt")
  _ = hunt.turns.remove(0)
}

fn Game.check_turn(self, seat: Seat) fails Refusal {
  if @phase is not :hunting(_) { fail Refusal.not_hunting }
  if @hunter() != seat { fail Refusal.not_your_turn }
}

// A gift in a hunt would let a bookmaker get out of their prices, and one after the last board
// could take the win when nobody can answer it.
pub fn Game.give(edit self, giver: Seat, receiver: Seat, amount: Amount) fails Refusal {
  // There's no other reason to refuse one, so a refusal says nothing of how a race will end.
  claim succeeds == (old self).allows_gift(giver, receiver, amount)
  claim @phase == old @phase
  claim if fails { self == old self }
  claim if succeeds {
    is_gift(giver, receiver, amount, old @ledger, @ledger)
      and @gifts_made == (old @gifts_made).with_item_at(giver, (old @gifts_made)[giver] + 1)
  }

  if giver == receiver { fail Refusal.gift_to_self }
  if @round == round_count and @phase is not :pricing(_) { fail Refusal.gifts_over }
  if @phase is :hunting(_) { fail Refusal.betting_open }
  if @gifts_made[giver] >= gifts_per_round { fail Refusal.out_of_gifts }
  @ledger.give(giver, receiver, amount) catch reason { fail Refusal.cannot_give(reason) }
  @gifts_made[giver] += 1
}

pub spec fn Game.allows_gift(self, giver: Int, receiver: Int, amount: Int) -> Bool {
  made = @gifts_made.get(giver) else return false
  giver != receiver
    and @stage() is not (:turn(_, _) | :racing(3) | :settled(3))
    and made < 3
    and can_spare(@ledger, giver, amount)
}

pub spec fn Game.is_betting_over(self) -> Bool {
  @phase is :hunting(hunt) and hunt.turns.is_empty()
}

pub fn Game.run_race(edit self, edit rng: Rng) {
  proved require @is_betting_over()
  claim before race.run(dice) { identical(dice, old rng) }
  claim race.run.calls.size == 1 and last race.run returned run and @phase == :racing(run)

  @phase = :racing(race.run(edit rng))
}

pub fn Game.settle(edit self) {
  claim @phase is :settled and @ledger.chips.size == (old @ledger).chips.size
  claim @ledger.chips.sum() == (old @ledger).chips.sum()
  claim old @phase is :racing(ended) and every seat, chips in @ledger.chips {
    chips == (old @ledger).chips[seat] + net_gain((old @ledger).bets, seat, ended.order)
  }

  :racing(finished) = @phase else panic("bets are settled after the race")
  @ledger.settle(finished.order)
  @phase = :settled
}

pub fn Game.is_over(self) -> Bool { @phase is :settled and @round == round_count }

pub fn Game.next_round(edit self, edit rng: Rng) {
  require @phase is :settled and @round < round_count
  claim @gifts_made.all(count => count == 0)

  @round += 1
  @cards = card.draw(edit rng)
  @phase = blank_sheets(@ledger.chips.size)
  @gifts_made = List.filled(@ledger.chips.size, 0)
}
