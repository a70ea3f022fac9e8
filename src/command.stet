// Reads the lines that players type.

// Everyone at a table sees a name, so it mustn't be able to pass for anything else.
pub type Name = Text where is_name(it)

pub type Command = nothing | help | quit | join(name: Name, table_name: Name) | leave

// Why a player's line had no effect, in words for that player.
pub data Refused { reason: Text }

pub fn is_name(word: Str) -> Bool {
  1 <= word.size <= 12 and word[0].is_letter() and word.bytes.all(b => b is 'a'..='z' | '0'..='9')
}

pub fn parse(line: [u8]) -> Command fails Refused {
  text = line.utf8_lossy().lower_ascii()
  match text.words().list() {
    [] => :nothing
    ["help"] => :help
    ["quit"] => :quit
    ["join", name] => :join(parse_name(name), "main")
    ["join", name, table_name] => :join(parse_name(name), parse_name(table_name))
    ["join", ..] => fail Refused { reason: "Write: join NAME, or join NAME TABLE." }
    ["leave"] => :leave
    else => fail Refused { reason: "That isn't a command. Type help for the list." }
  }
}

fn parse_name(word: Str) -> Name fails Refused {
  Name.of(word)
    else fail Refused { reason: "A name is a letter and then up to 11 letters or digits." }
}
