import random
import ./game { Game }

// Has robots play a round up to its race, and returns how many sure things they found.
fn hunt(edit playing: Game, edit rng: Rng) -> Int {
  for seat in 0..playing.ledger.chips.size {
    for slot in 0..5 {
      playing.post(seat, [(slot, quote(playing.cards[slot], edit rng))])
    }
  }

  playing.open_market(edit rng)
  var found = 0
  while playing.hunter() is some(seat) and playing.phase is :hunting(state) {
    legs = bundle(state.market, playing.ledger, seat, edit rng)
    for leg in legs { playing.add_leg(seat, leg) }
    if legs.is_empty() {
      playing.pass(seat)
    } else if playing.submit(seat).is_sure_thing {
      found += 1
    }
  }

  found
}

type SeatCount = Int where 2 <= it <= 4

test "robots only make legal moves, and only bonuses add chips" (seed: Int, seats: SeatCount) {
  set_time_limit(120s)
  var rng = random.new(seed), playing = Game(seats, edit rng), found = 0
  for round in 1..=3 {
    if round > 1 { playing.next_round(edit rng) }
    found += hunt(edit playing, edit rng)
    playing.run_race(edit rng)
    playing.settle()
    expect playing.ledger.chips.sum() == 500 * seats + 50 * found
  }
}

test "a robot gambles on a bad price, unless someone couldn't pay" {
  var rng = random.new(1), books = Ledger(2)
  dear = Market(
    List.filled(5, Card.wins(:tortoise)),
    List.filled(2, List.filled(5, Quote { bid: 60, ask: 70 })),
  )
  sale = Leg { offer: Offer { side: :sell, slot: 0, maker: 1 }, tickets: 1 }
  expect bundle(dear, books, 0, edit rng).map(leg => leg.offer.side) == [:sell]

  // After eight such sales, the bookmaker stands to lose 480 of 500 chips.
  _ = books.accept(0, List.filled(8, dear.bet_for(0, sale)))
  expect bundle(dear, books, 0, edit rng).is_empty()
}

test "a robot gambles with a rival who can pay, if several post the same bad price" {
  var rng = random.new(1), books = Ledger(3)
  dear = Market(
    List.filled(5, Card.wins(:tortoise)),
    List.filled(3, List.filled(5, Quote { bid: 60, ask: 70 })),
  )
  maker = each(1, 2)
  sale = Leg { offer: Offer { side: :sell, slot: 0, maker }, tickets: 1 }
  _ = books.accept(0, List.filled(8, dear.bet_for(0, sale)))
  expect bundle(dear, books, 0, edit rng).map(leg => leg.offer.maker) == [3 - maker]
}
