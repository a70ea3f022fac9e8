// The pages that teach the game.

pub const welcome: Str = """
  ODDS ON THE TORTOISE
  Post your prices, then hunt through your rivals' for a bundle that can't lose.
  Type join NAME to sit down, or help for the commands.

  """

pub const help: Str = """
  join NAME [TABLE]   sit down, at table main unless you name another
  robots 2            set how many computer players sit at the table
  start               begin a game, with 2 to 6 at the table
  look                see the claims, the prices and the time that's left
  price A 30 40 ...   offer to buy tickets on claim A at 30, and sell them at 40
  ready               make your prices final
  buy 2 A from NAME   put a bet on your slip: 1 to 3 tickets at NAME's price
  sell 2 A to NAME    the same, for a bet that claim A is false
  clear               empty your slip
  submit, pass        end your turn, with or without the bundle on your slip
  leave, quit         leave the table, or the server

  """
