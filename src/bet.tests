import ./order { Runner }

// Seat 0 hunts, and seat 1 is the bookmaker.
fn buy(card: Card, price: Price, tickets: Tickets = 1) -> Bet {
  Bet { card, buyer: 0, seller: 1, price, tickets }
}

fn sell(card: Card, price: Price) -> Bet { Bet { card, buyer: 1, seller: 0, price, tickets: 1 } }

const tortoise_first = Order { tortoise: 1, hare: 2, fox: 3, badger: 4, duck: 5 }

test "a ticket pays 100 if its card is true, and costs its price either way" {
  expect gain([buy(:wins(:tortoise), 30, 2)], 0, tortoise_first) == 140
  expect gain([buy(:wins(:tortoise), 30, 2)], 1, tortoise_first) == -140
  expect gain([buy(:wins(:tortoise), 30, 2)], 2, tortoise_first) == 0
  expect gain([buy(:wins(:hare), 30, 3)], 0, tortoise_first) == -90
  expect gain([sell(:wins(:hare), 30)], 0, tortoise_first) == 30
}

test "selling a card for more than one that it implies is a sure thing" {
  bundle = [sell(:wins(:tortoise), 31), buy(:beats(:tortoise, :hare), 30)]
  expect is_sure_thing(bundle, 0) and worst_case(bundle, 0).gain == 1
  expect not is_sure_thing(bundle, 1)
}

test "breaking even isn't a gain" {
  expect not is_sure_thing([sell(:wins(:tortoise), 30), buy(:beats(:tortoise, :hare), 30)], 0)
  expect not is_sure_thing([buy(:wins(:fox), 0)], 0)
  expect not is_sure_thing([], 0)
}

test "a circle of three can't all be false" {
  circle = [Card.beats(:tortoise, :hare), :beats(:hare, :fox), :beats(:fox, :tortoise)]
  expect is_sure_thing(circle.map(card => buy(card, 33)), 0)
  expect not is_sure_thing(circle.map(card => buy(card, 34)), 0)
}

test "one bad order in 120 is enough to spoil a bundle" {
  unlucky = orders.list[each(0..120)]
  runners = Runner.all.sorted_by(runner => unlucky.place(runner))
  bundle = List.filled_by(4, i => buy(:beats(runners[i + 1], runners[i]), 1))
  expect orders.list.count(order => gain(bundle, 0, order) <= 0) == 1
  expect worst_case(bundle, 0) == WorstCase { order: unlucky, gain: -4 }
  expect not is_sure_thing(bundle, 0)
}
