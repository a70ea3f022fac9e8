// Computer players. They go by hunches from a few practice races, and only notice sure things of
// two bets, so a person can catch them out and can outhunt them.
import random { Rng }
import ./bet { Price, Seat, payout }
import ./card { Card }
import ./finder
import ./ledger { Ledger }
import ./market { Leg, Market, Offer, Quote, max_spread }
import ./race

pub const names: [Str; _] = ["aesop", "bayes", "pascal", "ramsey", "venn", "zeno"]

const races_per_price = 12
const races_per_gamble = 40
const least_edge = 15  // the expected gain on a ticket that tempts a robot to gamble

// Each card is priced from its own practice races, so a robot's prices needn't fit together.
pub fn quote(card: Card, edit rng: Rng) -> Quote {
  hunch = worth(card, races_per_price, edit rng) + rng.between(-3, 3)
  bid = (hunch - max_spread / 2).clamp(0, payout - max_spread)
  Quote { bid, ask: bid + max_spread }
}

fn worth(card: Card, race_count: Int, edit rng: Rng) -> Price {
  var hits = 0
  for _ in 0..race_count {
    if card.is_true(race.run(edit rng).order) { hits += 1 }
  }

  payout * hits / race_count
}

// Returns a bundle that will be accepted, or no legs in order to pass.
pub fn bundle(market: Market, ledger: Ledger, seat: Seat, edit rng: Rng) -> List<Leg> {
  if finder.sure_thing(market, ledger, seat, max_legs: 2) is some(find) { return find.legs }

  worths = market.cards.map(card => worth(card, races_per_gamble, edit rng))
  offers = finder.best_offers(market, seat)
  best = offers.max_by(offer => edge(market, worths, offer)) else return []
  if edge(market, worths, best) < least_edge { return [] }
  finder.first_payable(market, ledger, seat, [[Leg { offer: best, tickets: 1 }]]) else []
}

fn edge(market: Market, worths: [Price], offer: Offer) -> Int {
  markdown = worths[offer.slot] - market.price(offer)
  if offer.side is :buy { markdown } else { -markdown }
}
