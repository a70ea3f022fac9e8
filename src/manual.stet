// The pages that teach the game.

pub const welcome: Str = """
  ODDS ON THE TORTOISE
  Post your prices, then hunt through your rivals' for a bundle that can't lose.
  Type join NAME to sit down, or help for the commands.

  """

pub const help: Str = """
  join NAME [TABLE]   sit down, at table main unless you name another
  leave, quit         leave the table, or the server

  """
