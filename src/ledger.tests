import ./bet { Price, Tickets }
import ./card { Card }
import ./order { orders }

fn wager(buyer: Seat, seller: Seat, card: Card, price: Price, tickets: Tickets = 1) -> Bet {
  Bet { card, buyer, seller, price, tickets }
}

const tortoise_first = Order { tortoise: 1, hare: 2, fox: 3, badger: 4, duck: 5 }

test "a sure thing earns the bonus, a gamble doesn't, and both are settled" {
  var ledger = Ledger(3)
  expect ledger.accept(0, [wager(0, 1, :wins(:fox), 30), wager(2, 0, :wins(:fox), 40)])
  expect not ledger.accept(1, [wager(1, 2, :wins(:tortoise), 5, 2)])
  expect ledger.chips == [550, 500, 500]

  ledger.settle(tortoise_first)
  expect ledger.chips == [560, 720, 270] and ledger.bets.is_empty()
}

test "an earlier profit doesn't make a later gamble a sure thing" {
  var ledger = Ledger(3)
  expect ledger.accept(0, [wager(0, 1, :wins(:fox), 10), wager(2, 0, :wins(:fox), 90)])
  expect not ledger.accept(0, [wager(0, 1, :wins(:duck), 1)])
}

test "a buyer may risk every chip, but not one more" {
  var ledger = Ledger(2)
  _ = ledger.accept(0, [wager(0, 1, :wins(:fox), 100, 3), wager(0, 1, :wins(:fox), 100, 2)])
  expect ledger.accept(0, [wager(0, 1, :wins(:fox), 1)]) fails Shortfall { seat: 0, .. }

  ledger.settle(tortoise_first)
  expect ledger.chips == [0, 1000]
}

test "a bookmaker's worst case counts the bets of every rival" {
  var ledger = Ledger(3)
  _ = ledger.accept(0, [wager(0, 2, :wins(:fox), 10, 3)])
  before = ledger
  bundle = [wager(1, 2, :wins(:duck), 10), wager(1, 2, :top_two(:fox), 10, 3)]
  expect ledger.accept(1, bundle) fails Shortfall { seat: 2, .. }
  expect ledger == before
}

test "bets that can't all lose need less cover" {
  var ledger = Ledger(2)
  bundle = [Card.wins(:fox), :wins(:hare), :wins(:duck)].map(card => wager(0, 1, card, 10, 3))
  expect ledger.accept(0, bundle) succeeds
}

test "a player with no bets can give every chip, but not one more" {
  var ledger = Ledger(3)
  expect ledger.give(0, 2, 501) fails :only_has(500)
  ledger.give(0, 2, 500)
  expect ledger.give(0, 1, 1) fails :only_has(0)
  expect ledger.chips == [0, 500, 1000]
}

test "a giver keeps enough for the worst case of all their bets together" {
  var ledger = Ledger(2)
  _ = ledger.accept(0, [wager(0, 1, :wins(:tortoise), 40, 2), wager(0, 1, :wins(:fox), 30)])
  before = ledger
  expect ledger.give(1, 0, 411) fails :at_stake(90, 410)
  expect ledger.give(1, 0, 501) fails :only_has(500)
  expect ledger == before

  ledger.give(1, 0, 410)
  ledger.settle(tortoise_first)
  expect ledger.chips == [1000, 0]
}

test "a bonus can be given at once, but a sure profit can't until it's paid" {
  var ledger = Ledger(3)
  _ = ledger.accept(0, [wager(0, 1, :wins(:fox), 30), wager(2, 0, :wins(:fox), 40)])
  expect ledger.give(0, 1, 551) fails :only_has(550)
  ledger.give(0, 1, 550)
  expect ledger.chips == [0, 1050, 500]
}

type SmallSeat = Int where 0 <= it < 3
type Finish = Int where 0 <= it < 120
type SmallAmount = Int where 1 <= it <= 600

type Step =
  | place(SmallSeat, SmallSeat, Card, Price, Tickets)
  | give(SmallSeat, SmallSeat, SmallAmount)
  | race(Finish)

test "no run of bets, gifts and races leaves a debt or changes the total" (steps: List<Step>) {
  var ledger = Ledger(3)
  for step in steps {
    match step {
      :place(buyer, seller, card, price, tickets) => {
        each = wager(buyer, seller, card, price, tickets)
        _ = ledger.accept(buyer, [each, each]) catch _ { false }
      }
      :give(giver, receiver, amount) => {
        total = ledger.chips.sum()
        if giver != receiver {
          ledger.give(giver, receiver, amount) catch _ {}
        }

        expect ledger.chips.sum() == total and ledger.chips.all(chips => chips >= 0)
      }
      :race(finish) => {
        total = ledger.chips.sum()
        ledger.settle(orders.list[finish])
        expect ledger.chips.sum() == total and ledger.chips.all(chips => chips >= 0)
      }
    }
  }
}
