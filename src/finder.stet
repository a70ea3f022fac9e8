// Looks for short sure things. It only proposes: a bundle is judged when it's submitted.
import ./bet { Bet, Seat }
import ./card { hand_size }
import ./ledger { Ledger }
import ./market { Leg, Market, Offer, Side, Slot }
import ./order { orders }

// The rivals' offers on one side of a card that still have a ticket.
fn offers_on(market: Market, hunter: Seat, side: Side, slot: Slot) -> List<Offer> {
  List
    .filled_by(market.quotes.size, maker => Offer { side, slot, maker })
    .filter(offer => offer.maker != hunter and market.tickets_left(offer) > 0)
}

// For each card and side, one rival's offer with the best price that still has a ticket.
pub fn best_offers(market: Market, hunter: Seat) -> List<Offer> {
  var best = List<Offer>()
  for slot in 0..hand_size {
    for side in Side.all {
      open = offers_on(market, hunter, side, slot)
      sign = if side is :buy { 1 } else { -1 }
      if open.min_by(offer => sign * market.price(offer)) is some(offer) { best.push(offer) }
    }
  }

  best
}

pub data Find { legs: List<Leg>, least_gain: Int }

// Finds the richest sure thing that everyone can pay for, among bundles of up to `max_legs` single
// tickets at the best prices.
pub fn sure_thing(market: Market, ledger: Ledger, hunter: Seat, max_legs: Int) -> Find? {
  var bundles: List<List<Leg>> = [[]]
  for offer in best_offers(market, hunter) {
    longer =
      bundles.filter(legs => legs.size < max_legs).map(legs => legs + [Leg { offer, tickets: 1 }])
    bundles.append(longer)
  }

  richest_first = bundles
    .map(legs => appraise(market, hunter, legs))
    .filter(find => find.least_gain > 0)
    .sorted_by(find => (-find.least_gain, find.legs.size))
    .map(find => find.legs)
  appraise(market, hunter, try first_payable(market, ledger, hunter, richest_first))
}

fn appraise(market: Market, hunter: Seat, legs: [Leg]) -> Find {
  Find { legs, least_gain: bet.worst_case(market.bets_for(hunter, legs), hunter).gain }
}

// Returns the first of these bundles of single tickets that everyone can pay for. A leg may be
// moved to another rival who offers the same price.
pub fn first_payable(
  market: Market,
  ledger: Ledger,
  hunter: Seat,
  bundles: [List<Leg>],
) -> List<Leg>? {
  // Ties can make thousands of bundles, so the bets that stand are only added up once. The ledger
  // has the last word on any that pass.
  holdings = List.filled_by(ledger.chips.size, seat => {
    orders.list.map(order => ledger.chips[seat] + bet.gain(ledger.bets, seat, order))
  })

  for bundle in bundles {
    for legs in at_same_prices(market, hunter, bundle) {
      bets = market.bets_for(hunter, legs)
      if can_cover(holdings, bets) and ledger.shortfall(bets) is none { return legs }
    }
  }

  none
}

// `holdings` has what each seat would end up with in each finishing order, without these bets.
fn can_cover(holdings: [List<Int>], bets: [Bet]) -> Bool {
  for seat, chips in holdings {
    for at, order in orders.list {
      if chips[at] + bet.gain(bets, seat, order) < 0 { return false }
    }
  }

  true
}

// Every way to get the legs at their prices, from any of the rivals who offer them.
fn at_same_prices(market: Market, hunter: Seat, legs: [Leg]) -> List<List<Leg>> {
  var ways: List<List<Leg>> = [[]]
  for leg in legs {
    tied = offers_on(market, hunter, leg.offer.side, leg.offer.slot)
      .filter(offer => market.price(offer) == market.price(leg.offer))
    ways = ways.flat_map(way => tied.map(offer => way + [Leg { ..leg, offer }]))
  }

  ways
}
