// A table's chips, and the bets that stand on the coming race. No other module can move a chip.
import ./bet { Bet, Seat, WorstCase, net_gain }
import ./order { Order }

pub const starting_chips = 500
pub const bonus = 50

pub type Amount = Int where it >= 1

pub type Ledger {
  pub readonly chips: List<Int>,  // by seat
  pub readonly bets: List<Bet> = [],
  pub readonly bonuses_paid: Size = 0,
}
  // Only a bonus changes the table's total.
  claim @chips.sum() == starting_chips * @chips.size + bonus * @bonuses_paid
  claim every bet in @bets { bet.buyer < @chips.size and bet.seller < @chips.size }
  // However the race ends, everyone can pay.
  claim can_all_pay(@chips, @bets)

pub spec fn can_all_pay(chips: [Int], bets: [Bet]) -> Bool {
  every seat in 0..chips.size {
    every order: Order { chips[seat] + net_gain(bets, seat, order) >= 0 }
  }
}

// A player who would lose more than they have, if the race ended in `worst.order`.
pub data Shortfall { seat: Seat, worst: WorstCase }

// A gift is more than its giver has, or more than their standing bets leave them to spare.
pub type Unaffordable = only_has(chips: Int) | at_stake(loss: Int, spare: Int)

pub fn Ledger.new(seat_count: Size) -> Ledger {
  claim result.chips.size == seat_count and result.bets.is_empty()

  Ledger { chips: List.filled(seat_count, starting_chips) }
}

// Finds someone who couldn't pay, if the bundle were added to the bets that already stand.
pub fn Ledger.shortfall(self, bundle: [Bet]) -> Shortfall? {
  claim (result is none) == can_all_pay(@chips, @bets + bundle)

  all_bets = @bets + bundle
  for seat, chips in @chips {
    worst = bet.worst_case(all_bets, seat)
    if chips + worst.gain < 0 { return Shortfall { seat, worst } }
  }

  none
}

// Takes all of a hunter's bets or none of them. Returns whether they're a sure thing, which earns
// the bonus at once.
pub fn Ledger.accept(edit self, hunter: Seat, bundle: [Bet]) -> Bool fails Shortfall {
  require hunter < @chips.size
  require bundle.all(each => each.buyer < @chips.size and each.seller < @chips.size)
  claim succeeds == can_all_pay(old @chips, old @bets + bundle)
  claim if fails { self == old self }
  claim if succeeds { @bets == old @bets + bundle }
  claim if succeeds {
    result == every order: Order { net_gain(bundle, hunter, order) > 0 }
  }

  claim if succeeds {
    @chips
      == (old @chips).with_item_at(hunter, (old @chips)[hunter] + if result { bonus } else { 0 })
  }

  if @shortfall(bundle) is some(shortfall) { fail shortfall }
  is_sure = bet.is_sure_thing(bundle, hunter)
  @bets.extend(bundle)
  if is_sure {
    @chips[hunter] += bonus
    @bonuses_paid += 1
  }

  is_sure
}

// Bets were accepted because both sides could pay, so the giver has to keep enough for theirs.
pub fn Ledger.give(edit self, giver: Seat, receiver: Seat, amount: Amount) fails Unaffordable {
  require giver < @chips.size and receiver < @chips.size and giver != receiver
  claim succeeds == can_spare(old self, giver, amount)
  claim if fails { self == old self } else { is_gift(giver, receiver, amount, old self, self) }

  chips = @chips[giver]
  if amount > chips { fail Unaffordable.only_has(chips) }
  loss = -bet.worst_case(@bets, giver).gain
  if chips - amount < loss { fail Unaffordable.at_stake(loss, chips - loss) }
  @chips[giver] -= amount
  @chips[receiver] += amount
}

pub spec fn can_spare(ledger: Ledger, seat: Int, amount: Int) -> Bool {
  chips = ledger.chips.get(seat) else return false
  amount <= chips and every order: Order { chips + net_gain(ledger.bets, seat, order) >= amount }
}

// Just that amount has gone from the giver to the receiver, and no bet has changed.
pub spec fn is_gift(giver: Int, receiver: Int, amount: Int, was: Ledger, now: Ledger) -> Bool {
  now.bets == was.bets
    and now.chips.sum() == was.chips.sum()
    and now.chips.size == was.chips.size
    and every seat, chips in now.chips {
      chips - was.chips[seat]
        == if seat == giver { -amount } else if seat == receiver { amount } else { 0 }
    }
}

pub fn Ledger.settle(edit self, order: Order) {
  claim @bets.is_empty() and @chips.size == (old @chips).size
  claim every seat, chips in @chips {
    chips == (old @chips)[seat] + net_gain(old @bets, seat, order)
  }

  claim @chips.sum() == (old @chips).sum()
  claim every chips in @chips { chips >= 0 }

  var chips = copy @chips
  for each in @bets {
    invariant chips.size == @chips.size and chips.sum() == @chips.sum()

    owed = each.owed_to_buyer(order)
    chips[each.buyer] += owed
    chips[each.seller] -= owed
  }

  @chips = chips
  @bets.clear()
}
