// Looks for short sure things. It only proposes: a bundle is judged when it's submitted.
import ./bet { Seat }
import ./card { hand_size }
import ./ledger { Ledger }
import ./market { Leg, Market, Offer, Side }

// For each card and side, the rival's offer with the best price that still has a ticket.
pub fn best_offers(market: Market, hunter: Seat) -> List<Offer> {
  var best = List<Offer>()
  for slot in 0..hand_size {
    for side in Side.all {
      open = List
        .filled_by(market.quotes.size, maker => Offer { side, slot, maker })
        .filter(offer => offer.maker != hunter and market.tickets_left(offer) > 0)
      sign = if side is :buy { 1 } else { -1 }
      if open.min_by(offer => sign * market.price(offer)) is some(offer) { best.push(offer) }
    }
  }

  best
}

pub data Find { legs: List<Leg>, least_gain: Int }

// Finds the richest sure thing that everyone can pay for, among bundles of up to `max_legs` single
// tickets at the best prices.
pub fn sure_thing(market: Market, ledger: Ledger, hunter: Seat, max_legs: Int) -> Find? {
  var bundles: List<List<Leg>> = [[]]
  for offer in best_offers(market, hunter) {
    longer =
      bundles.filter(legs => legs.size < max_legs).map(legs => legs + [Leg { offer, tickets: 1 }])
    bundles.append(longer)
  }

  bundles
    .map(legs => Find {
      legs,
      least_gain: bet.worst_case(market.bets_for(hunter, legs), hunter).gain,
    })
    .filter(find => find.least_gain > 0)
    .sorted_by(find => (-find.least_gain, find.legs.size))
    .first_where(find => ledger.shortfall(market.bets_for(hunter, find.legs)) is none)
}
