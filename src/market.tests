const cards: List<Card> = [
  :wins(:fox),
  :wins(:hare),
  :wins(:duck),
  :wins(:badger),
  :wins(:tortoise),
]

// Each seat bids 10 more than the one before it, and each slot 1 more.
fn three_bookmakers() -> Market {
  Market(cards, List.filled_by(3, seat => [0, 1, 2, 3, 4].map(slot => {
    Quote { bid: 10 * seat + slot, ask: 10 * seat + slot + 5 }
  })))
}

fn leg(side: Side, tickets: Tickets, slot: Slot, maker: Seat) -> Leg {
  Leg { offer: Offer { side, slot, maker }, tickets }
}

test is_fair_spread {
  30, 30 => true
  30, 40 => true
  30, 41 => false
  30, 29 => false
}

test "a hunter buys at a rival's ask, and sells at a rival's bid" {
  expect three_bookmakers().bets_for(0, [leg(:buy, 2, 1, 1), leg(:sell, 3, 4, 2)]) == [
    Bet { card: :wins(:hare), buyer: 0, seller: 1, price: 16, tickets: 2 },
    Bet { card: :wins(:tortoise), buyer: 2, seller: 0, price: 24, tickets: 3 },
  ]
}

test "nobody trades at their own prices" {
  var market = three_bookmakers()
  expect market.fill(1, [leg(:buy, 1, 0, 0), leg(:buy, 1, 0, 1)]) fails :own_price
}

test "a price is good for three tickets, however they're split" {
  var market = three_bookmakers()
  two = leg(:buy, 2, 0, 2)
  expect market.fill(0, [two, two]) fails :too_few_left(_, 3)
  market.fill(0, [two])
  expect market.fill(1, [two]) fails :too_few_left(_, 1)
  market.fill(1, [leg(:buy, 1, 0, 2), leg(:sell, 3, 0, 2), leg(:buy, 3, 1, 2)])
  expect market.tickets_left(two.offer) == 0
}
