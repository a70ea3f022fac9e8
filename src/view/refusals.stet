// Why a table refuses a line. None of these ends in a line break.
part of view

pub const name_taken: Refused = Refused { reason: "That name is taken at this table." }
pub const not_started: Refused = Refused { reason: "The game hasn't started. Type start." }
pub const already_started: Refused = Refused { reason: "The game has already started." }

pub const no_rival: Refused = Refused {
  reason: "You need a rival. Wait for one, or type robots 2.",
}

pub const rejoined_too_often: Refused = Refused {
  reason: "That seat is being taken back too often. Try again soon.",
}

pub fn table_in_game(name: Str) -> Refused {
  Refused { reason: "That table is in a game. Wait, or try another: join {name} TABLE." }
}

pub fn table_full(name: Str) -> Refused {
  Refused { reason: "That table is full. Try another: join {name} TABLE." }
}

pub fn table_changing_too_fast(table_name: Str) -> Refused {
  Refused { reason: "The seats at table {table_name} are changing too fast. Try again soon." }
}

pub fn too_many_robots(free_seats: Int) -> Refused {
  Refused { reason: "There's only room for {free_seats.with_noun("robot", "robots")}." }
}

pub fn no_such_player(name: Str) -> Refused {
  Refused { reason: "There's no {name} at this table." }
}

// Why the game's own rules refuse a move.
pub fn refusal(names: [Text], reason: Refusal) -> Text {
  match reason {
    :not_pricing => "It isn't time to post prices."
    :already_ready => "Your prices are final."
    :unpriced(slot) => "You haven't priced {letter(slot)} yet."
    :not_hunting => "It isn't time to bet."
    :not_your_turn => "It isn't your turn, but you can fill your slip while you wait."
    :empty_slip => "Your slip is empty. Buy or sell something, or pass."
    :unavailable(:own_price) => "You can't bet with yourself."
    :unavailable(:too_few_left(Offer { side, slot, maker }, left)) => {
      "There's room for {left.with_noun("ticket", "tickets")} to {side.name} "
        + "{trade(side, none, slot, names[maker])}. Type clear to start over."
    }
    :cannot_pay(shortfall) => {
      "{names[shortfall.seat]} couldn't pay: they'd be down {-shortfall.worst.gain} in all if "
        + "the runners finish {shortfall.worst.order}. Type clear to start over."
    }
    :gift_to_self => "You can't give chips to yourself."
    :gifts_over => "There are no more gifts in this game."
    :betting_open => "Gifts have to wait until the betting is over."
    :out_of_gifts => "You've made your {gifts_per_round} gifts for this round."
    :cannot_give(:only_has(chips)) => "You only have {in_chips(chips)}."
    :cannot_give(:at_stake(loss, spare)) => {
      "Your bets could lose {loss}, so you can only spare {in_chips(spare)}."
    }
  }
}
