// The claims that players bet on. The code calls one a card, since `claim` is a word of Stet's.
import random { Rng }
import ./order { Order, Runner, orders }

pub type Card =
  | wins(Runner)
  | top_two(Runner)
  | top_three(Runner)
  | comes_last(Runner)
  | beats(Runner, Runner)
  | beats_both(Runner, Runner, Runner)
  | either_wins(Runner, Runner)

pub fn Card.is_true(self, order: Order) -> Bool {
  match self {
    :wins(runner) => order.place(runner) == 1
    :top_two(runner) => order.place(runner) <= 2
    :top_three(runner) => order.place(runner) <= 3
    :comes_last(runner) => order.place(runner) == 5
    :beats(runner, other) => order.place(runner) < order.place(other)
    :beats_both(runner, a, b) => order.place(runner) < min(order.place(a), order.place(b))
    :either_wins(a, b) => order.place(a) == 1 or order.place(b) == 1
  }
}

Card is Shown {
  fn text(self) -> Text {
    match self {
      :wins(runner) => "{runner.name} wins"
      :top_two(runner) => "{runner.name} is in the top two"
      :top_three(runner) => "{runner.name} is in the top three"
      :comes_last(runner) => "{runner.name} comes last"
      :beats(runner, other) => "{runner.name} beats {other.name}"
      :beats_both(runner, a, b) => "{runner.name} beats {a.name} and {b.name}"
      :either_wins(a, b) => "{a.name} or {b.name} wins"
    }
  }
}

pub const hand_size = 5

// Draws a race's cards. They're about the tortoise and two others, and each overlaps another, so
// that careless prices leave a sure thing to be found.
pub fn draw(edit rng: Rng) -> List<Card> {
  rivals = rng.sample(Runner.all.filter(runner => runner != :tortoise), 2)
  (a, b) = (rivals[0], rivals[1])
  openers = cards_about(:tortoise, a, b)
  deck = openers + cards_about(a, b, :tortoise) + cards_about(b, :tortoise, a)

  var hand: List<Card> = [openers[rng.below(openers.size)]]
  while hand.size < hand_size {
    next = deck[rng.below(deck.size)]
    if not hand.has(next) and hand.any(drawn => overlap(drawn, next)) { hand.push(next) }
  }

  rng.shuffle(edit hand)
  hand
}

fn cards_about(runner: Runner, a: Runner, b: Runner) -> List<Card> {
  [
    :wins(runner),
    :top_two(runner),
    :top_three(runner),
    :comes_last(runner),
    :beats(runner, a),
    :beats(runner, b),
    :beats_both(runner, a, b),
    :either_wins(runner, a),
  ]
}

// Two cards overlap if how one turns out can decide the other.
fn overlap(a: Card, b: Card) -> Bool {
  [(true, true), (true, false), (false, true), (false, false)].any(outcome => {
    not orders.list.any(order => (a.is_true(order), b.is_true(order)) == outcome)
  })
}
