# Odds on the Tortoise

A bookmaking game for 2 to 6 players, served over TCP. Five runners are about to race by dice. You
post buying and selling prices on five overlapping claims, such as "tortoise beats hare", and then
hunt through your rivals' prices for a bundle of bets that can't lose. The richest after three
races wins.

## Running it

    stet build
    tmp/main --listen 127.0.0.1:9000

Connect with any line-by-line client, such as `nc 127.0.0.1 9000`. Type `rules` to learn the game,
and `help` for the commands. To play alone against two robots:

    join ann
    robots 2
    start
    price A 30 40 B 20 30 C 50 60 D 10 20 E 40 50
    ready

On your turn, look for a rival who sells a claim for less than another buys it, or who buys a claim
for more than one that it implies. Put the bets on your slip, and place them together:

    buy A from aesop
    sell A to bayes
    submit

The server answers with the bundle's least gain and a bonus, or with a finishing order that spoils
it. Friends join the same table by name, as in `join bo den`. There are no accounts, and games are
only kept in memory. Each connection may send 10 `join` and `robots` lines at once, and then one
every 2 seconds.

At any time in a game, `bets` lists your standing bets, with your worst and best case for them all.

To help out someone else at the table, even a robot or a friend who's absent, give them chips:

    give 50 to bo

You can do that three times a round: in any pricing, in the first two races, and between rounds.
Gifts have to wait while a hunt is on, and they're over once the third round's board is shown. The
chips move at once and for good, and everyone is told. You have to keep enough to pay for your
standing bets in their worst case.

## If you're cut off
When you sit down, you're privately given a line with a key in it. Keep it to yourself, and type it
on a new connection to take your seat back:

    rejoin ann main k3x9q0m2v7ab

During a game your seat is held for 90 seconds, while the clocks run on. After that, or at once if
you `leave` or `quit`, a robot plays for you. You can still come back until the game ends, and what
the robot did stands. The key also works while your old connection still looks open.

A table closes once nobody at it is connected or held, so a game against robots waits just those 90
seconds. The server keeps at most 1,000 tables with nobody connected.

## Limits
- A gift made before the board is shown may leave its giver unable to pay for bets at their prices.
  Friends may also pool their chips before the last hunt, in everyone's sight.
- A stranger with many connections can still fill a table, or use up its limit of 30 `join` and
  `robots` lines at once and then one a second.
- A full server keeps no room for someone whose seat is held.

## What's proved
The proofs are about one table, once a line has been read and before any text is sent. They don't
cover how connections reach a table, or when it closes. Nor do they rule out a panic (a bug that
stops the server partway through something), which is undone and ends at most one game and one
connection.

**Bets and chips**
- A bundle is judged a sure thing, and earns the bonus, exactly when it gains chips in every
  finishing order. The list of orders that it's checked against misses none.
- Whatever bets stand, every player can pay in every finishing order.
- A game accepts a bundle exactly when it's its owner's turn, it isn't empty, it's all at rivals'
  prices with enough of their three tickets left, and everyone could pay. It's then placed whole, at
  the board's prices. Otherwise nothing changes.
- No rival's move can place your slip or end your turn, and running out of time places no bet.
- The board has the prices that each player posted, and a slip has the tickets that were put on it.
- While the betting is open, nobody's chips go down.
- Once the last hunt begins, chips only move by a sure thing's bonus and by settling the bets.
- Settling gives each player exactly what their bets won or lost. It leaves the table's total
  unchanged, and nobody below zero.
- Everyone starts with 500 chips. In a whole game, chips only move by settling, by a gift or by the
  50 that a sure thing earns its hunter. A bet stands until its race is settled, even if a player
  leaves.

**Gifts**
- In a game, a gift is made exactly when it's to someone else at the table, it isn't during a hunt or
  the last race, its giver has made fewer than three that round, and they have the chips and could
  still pay in every finishing order.
- It moves exactly its amount, from its sender's seat to the one that they named, so the table's
  total is unchanged. It changes no bet, price, slip, turn or deadline.
- A refused gift changes nothing in the game, doesn't count, and is told to nobody else.
- Nobody else's move costs you a chip before the race is settled, and robots never give.

**Dice and time**
- A round goes from pricing through its turns to one race, and is then settled. The dice aren't
  rolled until the last turn is over, and their seed is a random number that's drawn just then.
- Nobody can get more time for the pricing or for a turn by making a move, leaving or being cut off.
- Coming back only changes the deadline in your own turn, to 2 minutes after that turn began.
  Nothing restarts a turn, or puts its deadline later than that.
- When a table acts on its deadline, the game moves on to the next turn or part of the round, unless
  a race is still being shown.

**Coming back**
- A connection only gets an existing seat by giving its name and key, and then replaces whichever
  had it.
- If your seat is still there, and your new connection isn't at a table, the right name and key are
  only refused when that seat is being taken back too often.
- Being cut off and coming back change no chip, bet, price or slip. When a hold runs out, your chips
  and bets are left as they were, though the robot that takes over can then price and bet for you.
- Being cut off in a game starts a hold of 90 seconds on your seat. Its timer doesn't end it early,
  or ahead of a deadline that came first. The seat is still lost if the game ends or the table
  closes.
- A turn that runs out while your seat is held places no bet.
- When you come back, others are only told that you have, or that the seat was taken from them.

**Secrets**
- The answer to `look`, `bets`, `price`, `buy`, `sell` or `clear` is the same whatever the rivals'
  sealed prices and slips are, even if it's a refusal.
- Those moves send nothing to anyone else, and don't change what a rival sees when they look.
- A gift's announcement or refusal is the same whatever the giver's rivals have priced or put on
  their slips.
- Until the time for pricing is up, no move, departure or end of a hold unseals the prices while a
  person who's connected or held isn't ready. The only move that unseals them is the last `ready`.

## What's only tested
- That each claim, such as "hare is in the top two", is true in the orders that its words say. The
  proofs about bets rest on this.
- How the dice roll, the judging of a race, the drawing of claims, the order of turns, the robots
  and the search for sure things that were missed.
- Reading commands, carrying out each valid move, and the wording and delivery of all that players
  are sent.
- That whoever ends with the most chips is named as the winner.
- Which reason a refused gift is given, and that the `bets` column of the results leaves gifts out.
- That the other moves, the other announcements and the robots give away no sealed price or slip,
  and that a gift doesn't give away its giver's. Random games are played twice with different
  secrets, and all that the rivals are sent is compared.
- That keys are random and only sent to their owners, and that a connection whose seat is taken is
  left at no table.
- That no robot takes the seat, or touches the prices or slip, of someone who's connected or held.
- What `bets` lists, the limit on rejoins, freeing seats at a game's end, and when tables close.
- How long each time limit is, that no move cuts one short, that the server acts on it, and that a
  race comes to an end.
- The limits on seat changes, and that no one connection can use up a table's.
- Players who stop reading, go silent, flood a table or act at the same moment, and what follows a
  panic.

That the market only opens from the pricing, that bets are only settled after a race, and that a
round only follows a settled one are checked at run time. The proof of a round's order relies on
those checks. Nothing checks whether the time that a reply takes could give away a secret.

test/play.py plays at 40 full tables of the built server, with players dropping and returning, and
compares each verdict, gift, list of bets, result and settlement with a separate model of the rules.
It also drops 1,100 games, and finds just the first 1,000 kept.

## The code
Everything is in src/, with each module's tests beside it.

| Modules | Their job |
|-|-|
| order, race, card | Finishing orders, the dice, and the claims |
| bet, ledger, market | What bets gain, who can pay or give, and the posted prices |
| game | The phases of a round, and whose turn it is |
| finder, robot | The search for sure things, and computer players |
| command, view, manual | What players type and read |
| room, hall, ticker | One table and its clock, all the tables, and their deadlines |
| seat_key | The keys that take a seat back |
| secrecy | The proofs that prices and slips stay private |
| talk, main | One connection, and the listener |
