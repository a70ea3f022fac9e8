import random
import ./bet { Price, Tickets }
import ./market { Offer, Side }

fn leg(side: Side, tickets: Tickets, slot: Slot, maker: Seat) -> Leg {
  Leg { offer: Offer { side, slot, maker }, tickets }
}

fn Game.hunt(self) -> Hunt {
  :hunting(hunt) = @phase else panic("not hunting")
  hunt
}

// A game in which each seat has posted its one price for every card, and it's seat 0's turn.
fn hunting_at(prices: [Price]) -> Game {
  var rng = random.new(1), game = Game(prices.size, edit rng)
  for seat, price in prices {
    for slot in 0..hand_size { game.post(seat, [(slot, Quote { bid: price, ask: price })]) }
  }

  game.open_market(edit rng)
  game.phase = :hunting(Hunt { ..game.hunt(), turns: [0, 1, 2, 2, 1, 0] })
  game
}

test "prices can change until all five are declared final" {
  var rng = random.new(1), game = Game(2, edit rng)
  for slot in [0, 1, 2, 4] { game.post(0, [(slot, Quote { bid: 10, ask: 20 })]) }
  expect game.declare_ready(0) fails :unpriced(3)
  game.post(0, [(3, Quote { bid: 10, ask: 20 })])
  game.post(0, [(3, Quote { bid: 70, ask: 72 })])
  game.declare_ready(0)
  expect game.post(0, [(3, coin_toss)]) fails :already_ready
  expect game.add_leg(0, leg(:buy, 1, 0, 1)) fails :not_hunting

  game.post(1, [(0, Quote { bid: 1, ask: 2 })])
  game.open_market(edit rng)
  expect game.post(1, [(1, coin_toss)]) fails :not_pricing
  expect game.hunt().market.quotes[0][3] == Quote { bid: 70, ask: 72 }
  expect game.hunt().market.quotes[1].map(quote => quote.bid) == [1, 45, 45, 45, 45]
}

test "a slip can be assembled at any time, but only placed on its owner's turn" {
  var game = hunting_at([50, 30, 40])
  expect game.submit(0) fails :empty_slip
  game.add_leg(1, leg(:buy, 1, 0, 2))
  game.add_leg(1, leg(:buy, 1, 0, 2))
  game.add_leg(1, leg(:sell, 2, 0, 0))
  expect game.add_leg(1, leg(:buy, 2, 0, 2)) fails :unavailable(:too_few_left(_, 3))
  expect game.submit(1) fails :not_your_turn
  expect game.pass(1) fails :not_your_turn

  game.pass(0)
  placed = game.submit(1)
  expect placed.is_sure_thing and placed.legs == [leg(:buy, 2, 0, 2), leg(:sell, 2, 0, 0)]
  expect game.ledger.chips == [500, 550, 500]
  expect game.hunter() == 2 and game.hunt().slips[1].is_empty()
}

test "a rival can get to the tickets first" {
  var game = hunting_at([50, 30, 40])
  for seat in [0, 1] { game.add_leg(seat, leg(:buy, 2, 0, 2)) }
  expect not game.submit(0).is_sure_thing
  expect game.submit(1) fails :unavailable(:too_few_left(_, 1))
}

test "a bundle that someone couldn't pay for costs no tickets, and no turn" {
  var game = hunting_at([50, 0, 0])
  market = Market(List.filled(5, Card.wins(:fox)), game.hunt().market.quotes)
  game.phase = :hunting(Hunt { ..game.hunt(), market })
  for slot in [0, 1] { game.add_leg(0, leg(:buy, 3, slot, 1)) }
  before = game
  expect game.submit(0) fails :cannot_pay(Shortfall { seat: 1, .. })
  expect game == before
}

test "a game is three rounds, and the poorest hunts first and last" (seed: Int) {
  var rng = random.new(seed), game = Game(3, edit rng)
  for round in 1..=3 {
    if round > 1 { game.next_round(edit rng) }
    game.open_market(edit rng)
    turns = game.hunt().turns
    expect turns[..3].sorted() == [0, 1, 2] and turns == turns.reversed()
    expect turns[..3].map(seat => game.ledger.chips[seat]).is_sorted()

    game.add_leg(turns[0], leg(:buy, 1, 0, turns[1]))
    _ = game.submit(turns[0])
    while game.hunter() is some(seat) { game.pass(seat) }
    game.run_race(edit rng)
    :racing(finished) = game.phase else panic("no race")
    won = if game.cards[0].is_true(finished.order) { 45 } else { -55 }
    expected = game.ledger.chips[turns[0]] + won

    game.settle()
    expect game.ledger.chips[turns[0]] == expected and game.ledger.chips.sum() == 1500
    expect game.is_over() == (round == 3)
  }
}

test "each seat has three gifts from one pricing to the next, and refused ones don't count" {
  var rng = random.new(1), game = Game(2, edit rng)
  expect game.give(0, 0, 600) fails :gift_to_self
  expect game.give(0, 1, 600) fails :cannot_give(:only_has(500))
  game.give(0, 1, 1)
  game.open_market(edit rng)
  expect game.give(0, 1, 2) fails :betting_open
  while game.hunter() is some(seat) { game.pass(seat) }
  game.run_race(edit rng)
  game.give(0, 1, 2)
  game.settle()
  game.give(0, 1, 3)
  expect game.give(0, 0, 600) fails :gift_to_self
  expect game.give(0, 1, 600) fails :out_of_gifts
  for _ in 0..3 { game.give(1, 0, 10) }
  expect game.ledger.chips == [524, 476]

  game.next_round(edit rng)
  for _ in 0..3 { game.give(1, 0, 10) }
  expect game.give(1, 0, 10) fails :out_of_gifts
}

test "the time is the reason to refuse a gift, ahead of a fourth gift or too few chips" {
  var rng = random.new(1), game = Game(2, edit rng)
  for round in 1..=3 {
    if round > 1 { game.next_round(edit rng) }
    for _ in 0..3 { game.give(0, 1, 1) }
    game.open_market(edit rng)
    in_hunt = if round < 3 { Refusal.betting_open } else { :gifts_over }
    for giver in [0, 1] { expect game.give(giver, 1 - giver, 600) fails in_hunt }

    while game.hunter() is some(seat) { game.pass(seat) }
    game.run_race(edit rng)
    in_race = if round < 3 { Refusal.out_of_gifts } else { :gifts_over }
    expect game.give(0, 1, 600) fails in_race
    game.settle()
  }
}

test "what a player can spare during a race doesn't depend on how it ends" (seed: Int) {
  var rng = random.new(seed), game = hunting_at([50, 30, 40])
  game.add_leg(0, leg(:buy, 2, 0, 2))
  _ = game.submit(0)
  while game.hunter() is some(seat) { game.pass(seat) }
  game.run_race(edit rng)
  expect game.give(0, 1, 421) fails :cannot_give(:at_stake(80, 420))
  expect game.give(2, 1, 381) fails :cannot_give(:at_stake(120, 380))
  game.give(0, 1, 420)
  game.give(2, 1, 380)

  game.settle()
  expect game.ledger.chips is [200, 1300, 0] | [0, 1300, 200]
}
