// Puts all that a table says into words. `names` is by seat, and each result is whole lines unless
// it says not.
part view/seats, view/refusals

import unicode
import ./bet { Bet, Seat, Tickets, max_tickets }
import ./card { Card, hand_size }
import ./command { Refused }
import ./finder { Find }
import ./game { Game, Placed, Refusal, Sheet, gifts_per_round, round_count }
import ./ledger { bonus }
import ./manual
import ./market { Leg, Market, Offer, Side, Slot, letters, max_spread }
import ./order { Order, Runner }
import ./race { Race, track_length }

// This is part of a line.
pub fn letter(slot: Slot) -> Str { letters[slot] }

// A table that's indented, to set it apart from the commentary.
fn columns(rows: [List<Text>], alignments: [unicode.Align] = []) -> Text {
  unicode.format_table(rows, alignments).lines().map(line => "  {line}\n").join("")
}

fn round_heading(game: Game, title: Str) -> Text {
  "\n== Round {game.round} of {round_count}: {title} ==\n"
}

pub const game_begins: Text = "\n{manual.form_guide}"

pub fn sheet(cards: [Card], sheet: Sheet) -> Text {
  var rows: List<List<Text>> = [["", "claim", "you buy at", "you sell at"]]
  for slot, card in cards {
    prices: List<Text> = if sheet.quotes[slot] is some(quote) {
      ["{quote.bid}", "{quote.ask}"]
    } else {
      ["?", "?"]
    }

    rows.push([letter(slot), "{card}", prices[0], prices[1]])
  }

  columns(rows, [:left, :left, :right, :right])
}

const pricing_hint: Text = """
  A ticket pays 100 chips if its claim comes true. Post a buying and a selling
  price for each, at most {max_spread} apart, as in: price A 30 40 B 55 65. Then type ready.

  """

// What a player sees in the pricing. `own` and `chips` are theirs.
pub fn pricing(game: Game, own: Sheet, chips: Int, left: Duration) -> Text {
  round_heading(game, "post your prices")
    + sheet(game.cards, own)
    + pricing_hint
    + "You have {in_chips(chips)}. {time_left(left)}"
}

pub fn is_ready(name: Str) -> Text { "{name} is ready.\n" }

pub fn hunt_heading(game: Game) -> Text { round_heading(game, "the hunt") }

// The claims, and everyone's chips and prices.
pub fn board(market: Market, names: [Text], chips: [Int]) -> Text {
  var claims = List<List<Text>>(), heading: List<Text> = ["", "chips"]
  for slot, card in market.cards {
    claims.push([letter(slot), "{card}"])
    heading.push(letter(slot))
  }

  var rows: List<List<Text>> = [heading]
  for maker, name in names {
    var row: List<Text> = [name, "{chips[maker]}"]
    for slot in 0..hand_size {
      bid = price_tag(market, Offer { side: :sell, slot, maker })
      row.push("{bid}/{price_tag(market, Offer { side: :buy, slot, maker })}")
    }

    rows.push(row)
  }

  legend = if market.taken.is_empty() { "" } else { "(2) is the tickets left; - is none.\n" }
  "{columns(claims)}\n{columns(rows, [:left, :right])}"
    + "30/40 means that you can sell to them at 30, or buy from them at 40.\n{legend}"
}

fn price_tag(market: Market, offer: Offer) -> Text {
  left = market.tickets_left(offer)
  if left == 0 { return "-" }
  if left == max_tickets { "{market.price(offer)}" } else { "{market.price(offer)}({left})" }
}

// This is part of a line, such as "2 A from ann" or, with no count, "B to ann".
fn trade(side: Side, tickets: Tickets?, slot: Slot, rival: Str) -> Text {
  count = if tickets is some(number) { "{number} " } else { "" }
  "{count}{letter(slot)} {side.preposition} {rival}"
}

pub fn legs(market: Market, names: [Text], bundle: [Leg]) -> Text {
  columns(bundle.map(leg => {
    Offer { side, slot, maker } = leg.offer
    words = trade(side, leg.tickets, slot, names[maker])
    ["{side.name} {words} at {market.price(leg.offer)}", "({market.cards[slot]})"]
  }))
}

pub fn slip(market: Market, names: [Text], bundle: [Leg]) -> Text {
  if bundle.is_empty() {
    "Your slip is empty.\n"
  } else {
    "Your slip:\n{legs(market, names, bundle)}"
  }
}

// The bets that a player is on either side of, and the least and most that they can gain in all.
pub fn bets(cards: [Card], names: [Text], standing: [Bet], seat: Seat) -> Text {
  own = standing.filter(each => each.buyer == seat or each.seller == seat)
  if own.is_empty() { return "You have no bets.\n" }

  lines = columns(own.map(each => {
    slot = cards.find(each.card) else panic("a bet is on one of its round's cards")
    (verb, words) = if each.buyer == seat {
      ("bought", trade(:buy, each.tickets, slot, names[each.seller]))
    } else {
      ("sold", trade(:sell, each.tickets, slot, names[each.buyer]))
    }

    ["{verb} {words} at {each.price}", "({each.card})"]
  }))

  (worst, best) = (bet.worst_case(own, seat).gain, bet.best_gain(own, seat))
  "{lines}Worst case: {signed(worst)}. Best case: {signed(best)}.\n"
}

fn signed(gain: Int) -> Text {
  if gain > 0 { "+{gain}" } else { "{gain}" }
}

pub fn turn_order(names: [Text], turns: [Seat]) -> Text {
  "Turns: {turns.map(seat => names[seat]).join(", ")}.\n"
}

pub fn your_turn(rival: Str, left: Duration) -> Text {
  "Your turn. Fill your slip, as in: buy 2 A from {rival}, or sell B to {rival}.\n"
    + "Then submit, or else pass. {time_left(left)}"
}

pub fn rivals_turn(hunter: Str, left: Duration) -> Text { "{hunter} is hunting. {time_left(left)}" }

pub fn robots_turn(hunter: Str) -> Text { "{hunter} is hunting.\n" }

pub fn passes(name: Str, is_out_of_time: Bool) -> Text {
  if is_out_of_time { "{name} runs out of time.\n" } else { "{name} passes.\n" }
}

// Says what a bundle was, and what the check of every finishing order found.
pub fn verdict(market: Market, names: [Text], hunter: Seat, placed: Placed) -> Text {
  worst = bet.worst_case(placed.bets, hunter)
  finding = if placed.is_sure_thing {
    "A SURE THING! It gains at least {worst.gain} in all 120 finishing orders. Bonus: {bonus}."
  } else {
    outcome = if worst.gain == 0 { "only breaks even" } else { "loses {-worst.gain}" }
    "A gamble. It {outcome} if they finish {worst.order}."
  }

  "{names[hunter]} places a bundle:\n{legs(market, names, placed.legs)}{finding}\n"
}

// `chips` is what everyone has after the gift.
pub fn gift(names: [Text], chips: [Int], giver: Seat, receiver: Seat, amount: Int) -> Text {
  "{names[giver]} gives {names[receiver]} {in_chips(amount)}. "
    + "{names[giver]} has {chips[giver]}, and {names[receiver]} has {chips[receiver]}.\n"
}

// This is part of a line. `with_noun` would write "1,000 chips", but the board and the results show
// chips without commas. No other count gets that high.
fn in_chips(count: Int) -> Text {
  if count == 1 { "1 chip" } else { "{count} chips" }
}

pub fn missed(market: Market, names: [Text], find: Find) -> Text {
  "You left a sure thing behind, worth at least {find.least_gain}:\n{legs(market, names, find.legs)}"
}

pub fn race_begins(game: Game) -> Text {
  round_heading(game, "the race") + "No more bets. They're off!\n"
}

pub const race_is_on = "The race is on.\n"
pub const between_rounds = "The next round is about to start.\n"

pub const rolls_per_picture = 2

// Draws the track after some number of rolls, with what each runner has rolled since the last one.
pub fn track(race: Race, rolls: Int) -> Text {
  "\nAfter {rolls} rolls:\n" + columns(Runner.all.map(runner => {
    path = race.paths[Int(runner)]
    shown = min(rolls, path.size)
    square = path[shown - 1]
    piece = runner.name[..1].upper_ascii()
    if square >= track_length {
      place = ["1st", "2nd", "3rd", "4th", "5th"][race.order.place(runner) - 1]
      return [runner.name, "{"-".repeat(track_length)}|{piece}", place]
    }

    moves = List.filled_by(rolls_per_picture, i => {
      at = shown - rolls_per_picture + i
      move = path[at] - if at == 0 { 0 } else { path[at - 1] }
      if move == 0 { "zz" } else { "+{move}" }
    })

    lane = "{"-".repeat(square)}{piece}{".".repeat(track_length - 1 - square)}|"
    [runner.name, lane, moves.join(" ")]
  }))
}

pub fn results(cards: [Card], order: Order) -> Text {
  "\nThey finish: {order}.\n" + columns(List.filled_by(cards.size, slot => {
    [letter(slot), if cards[slot].is_true(order) { "TRUE" } else { "false" }, "{cards[slot]}"]
  }))
}

// What the settling did to everyone's chips, with the richest first.
pub fn standings(names: [Text], before: [Int], after: [Int]) -> Text {
  var rows: List<List<Text>> = [["", "bets", "chips"]]
  for seat in List.filled_by(names.size, seat => seat).sorted_by(seat => -after[seat]) {
    rows.push([names[seat], signed(after[seat] - before[seat]), "{after[seat]}"])
  }

  "\n" + columns(rows, [:left, :right, :right])
}

pub fn winners(names: [Text], chips: [Int]) -> Text {
  most = chips.max() else panic("a game has players")
  var best = List<Text>()
  for seat, name in names {
    if chips[seat] == most { best.push(name) }
  }

  "\n{best.join(" and ")} {if best.size == 1 { "wins" } else { "tie" }} with {in_chips(most)}!\n"
}

pub const called_off = "The server made a mistake, and this game is called off. Sorry.\n"

pub fn game_ends(last_words: Str, table_name: Str, names: [Text]) -> Text {
  "{last_words}{seating(table_name, names)}Type start to play again.\n"
}

fn time_left(left: Duration) -> Text {
  "{max(left.ms(), 0).ceil_div(1000).with_noun("second", "seconds")} left.\n"
}
