# Odds on the Tortoise

Odds on the Tortoise is a bookmaking game for 2 to 6 players, served over TCP. It's a contest in
setting odds that fit together, and in spotting where someone else's don't.

Five runners are about to race by dice. You post buying and selling prices on five overlapping
claims, such as "tortoise beats hare". Then you hunt through your rivals' prices for a *sure thing*,
which is a bundle of bets that gains chips however the race ends. Everyone starts with 500 chips,
and the richest after three races wins.

## How to play
Build the server and start it:

    stet build
    tmp/main --listen 127.0.0.1:9000

Each player connects with a line-by-line client, such as `nc 127.0.0.1 9000`, and sits down with
`join NAME`. That's at table `main`, unless they name another, as in `join bo den`. To play alone,
type `robots 2` for two computer rivals. Then type `start`. The `rules` command teaches the game,
and `help` lists the commands. Each round has three parts:

1. **The pricing.** A ticket on a claim pays 100 chips if the claim comes true. For each claim, you
   secretly post a price that you'll buy tickets at and one that you'll sell them at, no more than
   10 apart. Then you type `ready`.
2. **The hunt.** Everyone's prices are shown on a board, and each player gets two turns, with the
   poorest going first. You put bets at your rivals' prices on your slip, and `submit` them as one
   bundle, or else `pass`. A sure thing earns a bonus of 50, and any other bundle stands as a gamble.
3. **The race.** The dice are rolled, and the bets are settled.

### An example
Open three connections, and type each of these lines on the connection that's named before it:

    ann> join ann
    bo>  join bo
    cy>  join cy
    ann> start
    ann> give 1 to bo
    ann> price A 45 55 B 45 55 C 45 55 D 45 55 E 45 55
    ann> ready
    bo>  price A 10 20 B 45 55 C 45 55 D 45 55 E 45 55
    bo>  ready
    cy>  price A 70 80 B 45 55 C 45 55 D 45 55 E 45 55
    cy>  ready

Her gift has made ann the poorest, so she hunts first. The board shows:

           chips  A      B      C      D      E
      ann    499  45/55  45/55  45/55  45/55  45/55
      bo     501  10/20  45/55  45/55  45/55  45/55
      cy     500  70/80  45/55  45/55  45/55  45/55
    30/40 means that you can sell to them at 30, or buy from them at 40.
    Turns: ann, cy, bo, bo, cy, ann.

She can buy A from bo at 20 and sell it to cy at 70:

    ann> buy A from bo
    ann> sell A to cy
    ann> submit

The server tells everyone:

    ann places a bundle:
      buy 1 A from bo at 20  (tortoise beats hare)
      sell 1 A to cy at 70   (tortoise beats hare)
    A SURE THING! It gains at least 50 in all 120 finishing orders. Bonus: 50.

The claims are drawn at random, so your A will probably be something other than "tortoise beats
hare", but the numbers will be the same. The dice, the order of players with equal chips and the
keys to seats are random too, and so in part are the robots' prices and gambles.

### Gifts
You can help anyone else at the table, even a robot or someone who's absent, with a line such as
`give 50 to bo`. You can do that three times a round: in any pricing, in the first two races, and
between rounds. Gifts have to wait while a hunt is on, and they're over once the third round's board
is shown. The chips move at once and for good, and everyone is told. You have to keep enough to pay
for your standing bets, which `bets` lists with your worst and best case for them all.

### If you're cut off
When you sit down, you're privately given a line with a key in it. Keep it to yourself, and type it
on a new connection to take your seat back, even if your old connection still looks open:

    rejoin ann main k3x9q0m2v7ab

During a game your seat is held for 90 seconds, while the clocks run on. After that, or at once if
you `leave` or `quit`, a robot plays for you. You can still come back until the game ends, and what
the robot did stands. A table closes once nobody at it is connected or held, so a game against
robots waits just those 90 seconds.

## Limits
- There are no accounts, and games are only kept in memory.
- A gift made before the board is shown may leave its giver unable to pay for bets at their prices.
  Friends may also pool their chips before the last hunt, in everyone's sight.
- A bookmaker can use up their own cover by betting with a friend on an earlier turn, so that a
  later bundle at their prices is refused. That's allowed, since those are real bets that everyone
  sees, and no bet may be accepted that a side couldn't pay.
- A connection may send 10 `join` and `robots` lines at once, and then one every 2 seconds, at all
  tables together. A table takes 30 at once, and then one a second. So a stranger with many
  connections can still use up a table's limit, or fill its seats.
- The server keeps at most 1,000 tables with nobody connected, and a further one closes at once.
- A full server keeps no room for someone whose seat is held.

## What's proved
These are the brief's three rules:
1. A bundle is judged a sure thing, and earns the bonus, exactly when it gains chips in every
   finishing order.
2. No bet is accepted that either side couldn't pay in its worst case, and no gift that would leave
   its giver unable to.
3. Settling leaves the table's total chips unchanged, and gives each player exactly what their bets
   won or lost.

These are proved too:
- A bundle is placed whole or not at all, on its owner's turn, at the prices that rivals posted. No
  rival's move can place your slip or end your turn, and running out of time places no bet.
- Chips only move by settling, a bonus or a gift. Leaving, being cut off and coming back undo no bet.
- A gift moves exactly its amount from its sender to the player that they named. None is made during
  a hunt or the last race, and robots never give.
- The dice aren't rolled until the last turn is over, and their seed is drawn just then.
- No move, departure or return gets anyone more time for the pricing, or puts a turn's deadline more
  than 2 minutes after its start.
- A connection only gets an existing seat by giving that seat's name and key.
- The answers to `look`, `bets`, `price`, `buy`, `sell`, `clear` and `give` are the same whatever
  your rivals' sealed prices and slips are. No move or departure unseals the prices while someone
  who's connected or held isn't ready.

The proofs are about one table, once a line has been read and before any text is sent. They don't
rule out a panic, which is a bug that stops the server partway through something. They also rely on
run-time checks that the hunt, the settling and the next round each begin from the right phase.

## What's only tested
- The proofs about bets assume that each claim is true in just the orders that its words say, and
  that's only tested. So are the dice, the drawing of claims, the order of turns, the robots' play,
  the search for missed sure things and the naming of the winner.
- Tests cover how commands are read and carried out, and how the answers are worded and delivered.
- Random games are played twice with different secrets, to test that nothing else a rival is sent
  gives away a sealed price or a slip. Other tests check that keys are random and only sent to their
  owners, and that no robot acts for someone who's connected or held.
- Tests on a simulated network and clock check that the server acts on each time limit, limits seat
  changes and rejoins, and frees seats and tables. They include players who stop reading, go silent,
  flood a table or act at the same moment.
- Tests check that a panic is undone, and ends at most one game and one connection.
- The script test/play.py plays at 40 full tables of the built server, and compares the verdicts,
  gifts and settlements with a separate model of the rules.

Nothing checks whether the time that a reply takes could give away a secret.

## The code
The code is in src/, with each module's tests beside it. The tests of the whole server are in
src/main.tests and src/scenes/. Run `stet prove` for the proofs and `stet test --scripts` for the
tests.

| Modules | Their job |
|-|-|
| order, race, card | Finishing orders, the dice, and the claims |
| bet, ledger, market | What bets gain, who can pay or give, and the posted prices |
| game | The phases of a round, and whose turn it is |
| finder, robot | The search for sure things, and computer players |
| command, view, manual | What players type and read |
| room | One table, with a part in room/ for its seating, holds, rounds, deadline and notices, and one for the proofs of secrecy |
| hall, ticker | All the tables, and acting on their deadlines |
| seat_key | The keys that take a seat back |
| talk, main | One connection, and the listener |
