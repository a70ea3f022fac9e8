// Puts the game into words. `names` is by seat, and each result is whole lines unless it says not.
import unicode
import ./card { Card }
import ./game { Game, Refusal, Sheet, round_count }
import ./market { Slot, max_spread }

pub fn letter(slot: Slot) -> Str { ["A", "B", "C", "D", "E"][slot] }

// A table that's indented, to set it apart from the commentary.
fn columns(rows: [List<Text>], alignments: [unicode.Align] = []) -> Text {
  unicode.format_table(rows, alignments).lines().map(line => "  {line}\n").join("")
}

pub fn round_heading(game: Game, title: Str) -> Text {
  "\n== Round {game.round} of {round_count}: {title} ==\n"
}

pub fn sheet(cards: [Card], sheet: Sheet) -> Text {
  var rows: List<List<Text>> = [["", "claim", "you buy at", "you sell at"]]
  for slot, card in cards {
    prices: List<Text> = if sheet.quotes[slot] is some(quote) {
      ["{quote.bid}", "{quote.ask}"]
    } else {
      ["?", "?"]
    }

    rows.push([letter(slot), "{card}", prices[0], prices[1]])
  }

  columns(rows, [:left, :left, :right, :right])
}

pub const pricing_hint: Text = """
  A ticket pays 100 chips if its claim comes true. Post a buying and a selling
  price for each, at most {max_spread} apart, as in: price A 30 40 B 55 65. Then type ready.

  """

pub fn time_left(left: Duration) -> Text {
  "{max(left.ms(), 0).ceil_div(1000).with_noun("second", "seconds")} left.\n"
}

// One sentence, with no line break.
pub fn refusal(reason: Refusal) -> Text {
  match reason {
    :not_pricing => "It isn't time to post prices."
    :already_ready => "Your prices are final."
    :unpriced(slot) => "You haven't priced {letter(slot)} yet."
    :not_hunting | :not_your_turn | :empty_slip | :unavailable(_) | :cannot_pay(_) => {
      "You can't bet now."
    }
  }
}
