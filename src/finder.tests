import random { Rng }
import ./bet { Bet, Price }
import ./card { Card }
import ./market { Quote }

const cards: List<Card> = [
  :beats(:tortoise, :hare),
  :beats(:hare, :fox),
  :beats(:fox, :tortoise),
  :wins(:tortoise),
  :comes_last(:fox),
]

fn market_of(prices: [[Price; 5]]) -> Market {
  Market(cards, prices.map(row => row.map(price => Quote { bid: price, ask: price })))
}

fn one(side: Side, slot: Int, maker: Seat) -> Leg {
  Leg { offer: Offer { side, slot, maker }, tickets: 1 }
}

const sound: [Price; 5] = [50, 50, 50, 20, 20]

test "sound prices leave nothing to find, and nor do the hunter's own mistakes" {
  expect sure_thing(market_of([[10, 10, 10, 90, 90], sound, sound]), Ledger(3), 0, 3) is none
}

test "a circle that's priced too low takes three legs" {
  circle = market_of([sound, [30, 30, 30, 10, 10]])
  expect sure_thing(circle, Ledger(2), 0, 2) is none
  expect sure_thing(circle, Ledger(2), 0, 3)
    == Find { legs: [one(:buy, 0, 1), one(:buy, 1, 1), one(:buy, 2, 1)], least_gain: 10 }
}

test "rivals who disagree can be played off, while their tickets and chips last" {
  var split = market_of([sound, sound, [50, 50, 50, 27, 20]]), ledger = Ledger(3)
  expect sure_thing(split, ledger, 0, 3)
    == Find { legs: [one(:buy, 3, 1), one(:sell, 3, 2)], least_gain: 7 }

  all_in = Bet { card: :wins(:duck), buyer: 2, seller: 0, price: 100, tickets: 1 }
  _ = ledger.accept(2, List.filled(5, all_in))
  expect sure_thing(split, ledger, 0, 3) is none

  split.fill(0, List.filled(3, one(:sell, 3, 2)))
  expect sure_thing(split, Ledger(3), 0, 3) is none
}

test "a rival who couldn't pay doesn't hide another's offer at the same price" {
  split = market_of([sound, sound, sound, [50, 50, 50, 27, 20]])
  var ledger = Ledger(4)
  all_in = Bet { card: :wins(:duck), buyer: each(1, 2), seller: 0, price: 100, tickets: 1 }
  _ = ledger.accept(all_in.buyer, List.filled(5, all_in))
  expect sure_thing(split, ledger, 0, 3)
    == Find { legs: [one(:buy, 3, 3 - all_in.buyer), one(:sell, 3, 3)], least_gain: 7 }
}

fn open_offers(market: Market, hunter: Seat) -> List<Offer> {
  List
    .filled_by(market.quotes.size, maker => maker)
    .flat_map(maker => List.filled_by(10, i => Offer { side: Side.all[i % 2], slot: i / 2, maker }))
    .filter(offer => market.obstacle(hunter, [Leg { offer, tickets: 1 }]) is none)
}

fn is_better(market: Market, a: Offer, b: Offer) -> Bool {
  saving = market.price(b) - market.price(a)
  a.slot == b.slot and a.side == b.side and if a.side is :buy { saving > 0 } else { saving < 0 }
}

// Tries every way to add up to `room` of the offers to the legs. Returns 0 if none is a sure thing.
fn best_gain(market: Market, ledger: Ledger, legs: [Leg], offers: [Offer], room: Int) -> Int {
  bets = market.bets_for(0, legs)
  gain = bet.worst_case(bets, 0).gain
  var best = if gain > 0 and ledger.shortfall(bets) is none { gain } else { 0 }
  if room == 0 { return best }
  for at, offer in offers {
    longer = legs + [Leg { offer, tickets: 1 }]
    best = max(best, best_gain(market, ledger, longer, offers[at + 1..], room - 1))
  }

  best
}

// A table whose prices often tie, where some tickets have gone and most players are nearly all in.
fn crowded_table(edit rng: Rng) -> (Market, Ledger) {
  quotes = List.filled_by(4, _ => List.filled_by(5, _ => {
    bid = 30 * rng.between(1, 2)
    Quote { bid, ask: bid + 5 }
  }))

  var market = Market(card.draw(edit rng), quotes), ledger = Ledger(4)
  for _ in 0..10 {
    offers = open_offers(market, 0)
    market.fill(0, [Leg { offer: offers[rng.below(offers.size)], tickets: 1 }])
  }

  for buyer in 1..4 {
    stake = Bet {
      card: market.cards[rng.below(5)],
      buyer,
      seller: 0,
      price: rng.between(85, 100),
      tickets: 1,
    }

    _ = ledger.accept(buyer, List.filled(5, stake)) catch _ { continue }
  }

  (market, ledger)
}

test "the find is the richest short bundle at the best prices that would be accepted" (seed: Int) {
  set_time_limit(120s)
  var rng = random.new(seed)
  (market, ledger) = crowded_table(edit rng)
  max_legs = rng.between(2, 3)
  open = open_offers(market, 0)
  best = open.filter(offer => not open.any(other => is_better(market, other, offer)))
  found = sure_thing(market, ledger, 0, max_legs)
  expect (found?.least_gain else 0) == best_gain(market, ledger, [], best, max_legs)

  if found is some(Find { legs, least_gain }) {
    bets = market.bets_for(0, legs)
    expect legs.size <= max_legs and legs.all(leg => leg.tickets == 1 and best.has(leg.offer))
    expect ledger.shortfall(bets) is none and bet.worst_case(bets, 0).gain == least_gain
  }
}
