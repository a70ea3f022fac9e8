// What bets win or lose, and whether a bundle of them is a sure thing.
import ./card { Card }
import ./order { Order, orders }

pub const payout = 100
pub const max_tickets = 3

pub type Seat = Size
pub type Price = Int where 0 <= it <= payout
pub type Tickets = Int where 1 <= it <= max_tickets

// For each ticket, the buyer owes the seller the price, and is owed the payout if the card is true.
pub data Bet { card: Card, buyer: Seat, seller: Seat, price: Price, tickets: Tickets }

// What a player gains from a bet, in the rules' own words. A loss is negative.
pub spec fn gain_from(bet: Bet, seat: Int, order: Order) -> Int {
  cost = bet.tickets * bet.price
  prize = if bet.card.is_true(order) { bet.tickets * payout } else { 0 }
  (if seat == bet.buyer { prize - cost } else { 0 })
    + if seat == bet.seller { cost - prize } else { 0 }
}

pub spec fn net_gain(bets: [Bet], seat: Int, order: Order) -> Int {
  bets.sum(bet => gain_from(bet, seat, order))
}

// What the seller pays the buyer after the race, which is negative if the buyer pays.
pub fn Bet.owed_to_buyer(self, order: Order) -> Int {
  @tickets * if @card.is_true(order) { payout - @price } else { -@price }
}

pub fn gain(bets: [Bet], seat: Seat, order: Order) -> Int {
  claim result == net_gain(bets, seat, order)

  var total = 0
  for bet in bets {
    if bet.buyer == seat { total += bet.owed_to_buyer(order) }
    if bet.seller == seat { total -= bet.owed_to_buyer(order) }
  }

  total
}

pub data WorstCase { order: Order, gain: Int }

pub fn worst_case(bets: [Bet], seat: Seat) -> WorstCase {
  claim result.gain == net_gain(bets, seat, result.order)
  claim every order: Order { result.gain <= net_gain(bets, seat, order) }

  first = orders.list[0]
  var worst = WorstCase { order: first, gain: gain(bets, seat, first) }
  for at, order in orders.list {
    invariant every seen in orders.list[..at] { worst.gain <= net_gain(bets, seat, seen) }

    gained = gain(bets, seat, order)
    if gained < worst.gain { worst = WorstCase { order, gain: gained } }
  }

  worst
}

pub fn best_gain(bets: [Bet], seat: Seat) -> Int {
  claim any order in orders.list { result == net_gain(bets, seat, order) }
  claim every order: Order { result >= net_gain(bets, seat, order) }

  orders.list.map(order => gain(bets, seat, order)).max() else panic("there are 120 orders")
}

pub fn is_sure_thing(bundle: [Bet], seat: Seat) -> Bool {
  claim result == every order: Order { net_gain(bundle, seat, order) > 0 }

  worst_case(bundle, seat).gain > 0
}
