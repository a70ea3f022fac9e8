// The pages that teach the game.
import unicode
import ./bet { max_tickets, payout }
import ./game { gifts_per_round, round_count }
import ./ledger { bonus, starting_chips }
import ./market { max_spread }
import ./order { Runner }
import ./race { track_length }

pub const welcome: Str = """
  ODDS ON THE TORTOISE
  Post your prices, then hunt through your rivals' for a bundle that can't lose.
  Type join NAME to sit down, rules to learn the game, or help for the commands.

  """

pub const lobby_hint: Str =
  "Type start once everyone is here. For computer rivals, type robots 2.\n"

pub const help: Text = """
  join NAME [TABLE]   sit down, at table main unless you name another
  rejoin NAME TABLE KEY
                      take your seat back, with the key that join gave you
  robots 2            set how many computer players sit at the table
  start               begin a game, with 2 to 6 at the table
  look                see the claims, the prices and the time that's left
  price A 30 40 ...   offer to buy tickets on claim A at 30, and sell them at 40
  ready               make your prices final
  buy 2 A from NAME   put a bet on your slip: 1 to 3 tickets at NAME's price
  sell 2 A to NAME    the same, for a bet that claim A is false
  clear               empty your slip
  submit, pass        end your turn, with or without the bundle on your slip
  bets                list your standing bets, with your worst and best case
  give 50 to NAME     give chips to another player, up to {gifts_per_round} times a round,
                      but not during a hunt or the last race
  rules               read how to play, and see the dice
  leave, quit         leave the table, or the server

  """

table reputation(runner: Runner) -> Str {
  :tortoise => "steady: seldom first, seldom last"
  :hare     => "often first, and often asleep"
  :fox      => "wins about one race in three"
  :badger   => "could finish anywhere"
  :duck     => "last in about one race in three, but can fly"
}

pub const form_guide: Text =
  "Each runner rolls its own die, along a track of {track_length} squares:\n"
    + unicode.format_table(
      Runner.all.map(runner => {
        ["  {runner.name}", race.die(runner).map(face => "{face}").join(" "), reputation(runner)]
      }),
      [],
    )

pub const rules: Text = """
  You start with {starting_chips} chips, and the richest after {round_count} races wins.

  PRICE. Five claims are drawn, such as "tortoise beats hare". A ticket on a claim
  pays {payout} chips if it comes true. For each, you secretly post a price that you'll
  buy at and one that you'll sell at, at most {max_spread} apart. Rivals can hold you to
  {max_tickets} tickets at each price.

  HUNT. The prices are shown, and everyone gets two turns to place a bundle of
  bets at their rivals' prices. If it gains chips in all 120 finishing orders,
  it's a sure thing, and earns a bonus of {bonus}. Otherwise it stands as a gamble.
  A bundle is refused if anyone in it couldn't pay in their worst case.

  Say that ann buys "tortoise wins" at 30, and bo sells "tortoise beats hare" at
  25. Sell the first to ann and buy the second from bo, and you're 5 up. If you
  have to pay ann, then the tortoise has won, so it beat the hare and bo pays you.

  RACE. The fewest rolls win. Ties go to the furthest past the line, then by lot.
  {form_guide}
  """
