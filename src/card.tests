import random

fn orders_where(card: Card) -> List<Order> { orders.list.filter(order => card.is_true(order)) }

test "each kind of card says what it means" {
  finish = Order { fox: 1, tortoise: 2, duck: 3, badger: 4, hare: 5 }
  cards = cards_about(:tortoise, :fox, :hare)
    + cards_about(:duck, :hare, :badger)
    + cards_about(:fox, :hare, :duck)
    + cards_about(:hare, :badger, :fox)
    + cards_about(:badger, :duck, :tortoise)
  expect cards.filter(card => card.is_true(finish)).map(card => "{card}") == [
    "tortoise is in the top two",
    "tortoise is in the top three",
    "tortoise beats hare",
    "tortoise or fox wins",
    "duck is in the top three",
    "duck beats hare",
    "duck beats badger",
    "duck beats hare and badger",
    "fox wins",
    "fox is in the top two",
    "fox is in the top three",
    "fox beats hare",
    "fox beats duck",
    "fox beats hare and duck",
    "fox or hare wins",
    "hare comes last",
  ]
}

expect cards_about(:tortoise, :hare, :fox).map(card => orders_where(card).size)
  == [24, 48, 72, 24, 60, 60, 40, 48]

test overlap {
  :wins(:tortoise), :beats(:tortoise, :hare)    => true
  :wins(:tortoise), :wins(:hare)                => true
  :top_two(:tortoise), :beats(:tortoise, :hare) => false
}

test "a hand has five different cards, which overlap and mention the tortoise" (seed: Int) {
  var rng = random.new(seed)
  hand = draw(edit rng)
  expect hand.size == 5
  expect hand.any(card => "{card}".contains("tortoise"))
  for card in hand {
    expect hand.count(other => orders_where(other) == orders_where(card)) == 1
    expect hand.any(other => other != card and overlap(card, other))
  }
}
