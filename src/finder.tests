import ./bet { Bet, Price }
import ./card { Card }
import ./market { Quote }

const cards: List<Card> = [
  :beats(:tortoise, :hare),
  :beats(:hare, :fox),
  :beats(:fox, :tortoise),
  :wins(:tortoise),
  :comes_last(:fox),
]

fn market_of(prices: [[Price; 5]]) -> Market {
  Market(cards, prices.map(row => row.map(price => Quote { bid: price, ask: price })))
}

fn one(side: Side, slot: Int, maker: Seat) -> Leg {
  Leg { offer: Offer { side, slot, maker }, tickets: 1 }
}

const sound: [Price; 5] = [50, 50, 50, 20, 20]

test "sound prices leave nothing to find, and nor do the hunter's own mistakes" {
  expect sure_thing(market_of([[10, 10, 10, 90, 90], sound, sound]), Ledger(3), 0, 3) is none
}

test "a circle that's priced too low takes three legs" {
  circle = market_of([sound, [30, 30, 30, 10, 10]])
  expect sure_thing(circle, Ledger(2), 0, 2) is none
  expect sure_thing(circle, Ledger(2), 0, 3)
    == Find { legs: [one(:buy, 0, 1), one(:buy, 1, 1), one(:buy, 2, 1)], least_gain: 10 }
}

test "rivals who disagree can be played off, while their tickets and chips last" {
  var split = market_of([sound, sound, [50, 50, 50, 27, 20]]), ledger = Ledger(3)
  expect sure_thing(split, ledger, 0, 3)
    == Find { legs: [one(:buy, 3, 1), one(:sell, 3, 2)], least_gain: 7 }

  all_in = Bet { card: :wins(:duck), buyer: 2, seller: 0, price: 100, tickets: 1 }
  _ = ledger.accept(2, List.filled(5, all_in))
  expect sure_thing(split, ledger, 0, 3) is none

  split.fill(0, List.filled(3, one(:sell, 3, 2)))
  expect sure_thing(split, Ledger(3), 0, 3) is none
}

test "a rival who couldn't pay doesn't hide another's offer at the same price" {
  split = market_of([sound, sound, sound, [50, 50, 50, 27, 20]])
  var ledger = Ledger(4)
  all_in = Bet { card: :wins(:duck), buyer: each(1, 2), seller: 0, price: 100, tickets: 1 }
  _ = ledger.accept(all_in.buyer, List.filled(5, all_in))
  expect sure_thing(split, ledger, 0, 3)
    == Find { legs: [one(:buy, 3, 3 - all_in.buyer), one(:sell, 3, 3)], least_gain: 7 }
}
