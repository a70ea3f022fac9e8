// Reads the lines that players type.
import ./bet { Price, Tickets, max_tickets }
import ./ledger { Amount }
import ./market { Quote, Side, Slot, letters, max_spread }

// Everyone at a table sees a name, so it mustn't be able to pass for anything else.
pub type Name = Text where is_name(it)

pub type Command =
  | nothing
  | help
  | rules
  | quit
  | join(name: Name, table_name: Name)
  | rejoin(name: Name, table_name: Name, key: Text)
  | leave
  | play(Move)

// What a player can do at a table.
pub type Move =
  | look
  | bets
  | robots(Int)
  | start
  | price(List<(Slot, Quote)>)
  | ready
  | trade(Trade)
  | clear
  | submit
  | pass
  | give(amount: Amount, receiver: Name)

// A line for the player's slip, with the bookmaker still to be looked up.
pub data Trade { side: Side, tickets: Tickets, slot: Slot, maker: Name }

// Why a player's line had no effect, in words for that player.
pub data Refused { reason: Text }

// This doesn't say which of the three was wrong.
pub const no_such_seat: Refused = Refused { reason: "No seat matches that name, table and key." }

// Each line is put in lower case as it's read.
const typed_letters: List<Text> = letters.map(letter => letter.lower_ascii())

pub fn is_name(word: Str) -> Bool {
  1 <= word.size <= 12 and word[0].is_letter() and word.bytes.all(b => b is 'a'..='z' | '0'..='9')
}

pub fn parse(line: [u8]) -> Command fails Refused {
  text = line.utf8_lossy().lower_ascii()
  words = text.words().list()
  match words {
    [] => :nothing
    ["help"] => :help
    ["rules"] => :rules
    ["quit"] => :quit
    ["join", name] => :join(parse_name(name), "main")
    ["join", name, table_name] => :join(parse_name(name), parse_name(table_name))
    ["join", ..] => fail Refused { reason: "Write: join NAME, or join NAME TABLE." }
    ["rejoin", name, table_name, key] => {
      :rejoin(Name.of(name) else fail no_such_seat, Name.of(table_name) else fail no_such_seat, key)
    }
    ["rejoin", ..] => fail Refused { reason: "Write: rejoin NAME TABLE KEY." }
    ["leave"] => :leave
    ["look"] => :play(:look)
    ["bets"] => :play(:bets)
    ["robots", ..] => :play(:robots(parse_robot_count(words[1..])))
    ["start"] => :play(:start)
    ["price", ..] => :play(:price(parse_quotes(words[1..])))
    ["ready"] => :play(:ready)
    ["buy", ..] => :play(:trade(parse_trade(:buy, words[1..])))
    ["sell", ..] => :play(:trade(parse_trade(:sell, words[1..])))
    ["clear"] => :play(:clear)
    ["submit"] => :play(:submit)
    ["pass"] => :play(:pass)
    ["give", ..] => :play(parse_gift(words[1..]))
    else => fail Refused { reason: "That isn't a command. Type help for the list." }
  }
}

fn parse_name(word: Str) -> Name fails Refused {
  Name.of(word)
    else fail Refused { reason: "A name is a letter and then up to 11 letters or digits." }
}

fn parse_robot_count(words: [Str]) -> Int fails Refused {
  if words is [word] and word.parse_digits(10) is some(count) { return count }
  fail Refused { reason: "Say how many robots you want: robots 2." }
}

fn parse_quotes(words: [Str]) -> List<(Slot, Quote)> fails Refused {
  if words.is_empty() or words.size % 3 != 0 {
    fail Refused { reason: "Write a claim, a buying price and a selling price: price A 30 40." }
  }

  words.chunks(3).map(each => (parse_slot(each[0]), parse_quote(each[1], each[2])))
}

fn parse_slot(word: Str) -> Slot fails Refused {
  typed_letters.find(word) else fail Refused { reason: "The claims are A to E." }
}

fn parse_quote(bid_word: Str, ask_word: Str) -> Quote fails Refused {
  (bid, ask) = (parse_price(bid_word), parse_price(ask_word))
  if not market.is_fair_spread(bid, ask) {
    fail Refused {
      reason: "Your selling price has to be 0 to {max_spread} above your buying price.",
    }
  }

  Quote { bid, ask }
}

fn parse_price(word: Str) -> Price fails Refused {
  if word.parse_digits(10) is some(number) and Price.of(number) is some(price) { return price }
  fail Refused { reason: "A price is a whole number from 0 to 100." }
}

// Reads what follows the verb in `buy 2 A from ann`. The count and the preposition are optional.
fn parse_trade(side: Side, words: [Str]) -> Trade fails Refused {
  has_count = words.first() is some(first) and first[0].is_digit()
  tickets = if has_count { parse_tickets(words[0]) } else { 1 }
  (slot, maker) = match words[if has_count { 1 } else { 0 }..] {
    [slot, maker] => (slot, maker)
    [slot, word, maker] if word == side.preposition => (slot, maker)
    else => fail Refused { reason: "Write it like this: {side.name} 2 A {side.preposition} ann." }
  }

  Trade { side, tickets, slot: parse_slot(slot), maker: parse_name(maker) }
}

fn parse_tickets(word: Str) -> Tickets fails Refused {
  if word.parse_digits(10) is some(number) and Tickets.of(number) is some(count) { return count }
  fail Refused { reason: "You can trade 1 to {max_tickets} tickets at a price." }
}

// Reads what follows the verb in `give 50 to ann`. An amount that's too long to hold is still a
// number, so it's passed on as one that's more than anyone has.
fn parse_gift(words: [Str]) -> Move fails Refused {
  if words is [digits, name] | [digits, "to", name]
      and digits.parse_size_clamped() is some(number)
      and Amount.of(number) is some(amount)
      and Name.of(name) is some(receiver) {
    return :give(amount, receiver)
  }

  fail Refused { reason: "Write it like this: give 50 to ann." }
}
