# Odds on the Tortoise

A bookmaking game for 2 to 6 players, served over TCP. Five runners are about to race by dice. You
post buying and selling prices on five overlapping claims, such as "tortoise beats hare", and then
hunt through your rivals' prices for a bundle of bets that can't lose. The richest after three
races wins.

## Running it

    stet build
    tmp/main --listen 127.0.0.1:9000

Connect with any line-by-line client, such as `nc 127.0.0.1 9000`. Type `rules` to learn the game,
and `help` for the commands. To play alone against two robots:

    join ann
    robots 2
    start
    price A 30 40 B 20 30 C 50 60 D 10 20 E 40 50
    ready

On your turn, look for a rival who sells a claim for less than another buys it, or who buys a claim
for more than one that it implies. Put the bets on your slip, and place them together:

    buy A from aesop
    sell A to bayes
    submit

The server answers with the bundle's least gain and a bonus, or with a finishing order that spoils
it. Friends join the same table by name, as in `join bo den`. There are no accounts, and games are
only kept in memory.

## What's proved
The proofs are about one table, once a line has been read and before any text is sent. They don't
rule out a panic, which undoes its step and ends at most one game and one connection.

**Bets and chips**
- A bundle is judged a sure thing, and earns the bonus, exactly when it gains chips in every
  finishing order. The list of orders that it's checked against misses none.
- Whatever bets stand, every player can pay in every finishing order.
- A game accepts a bundle exactly when it's its owner's turn, it isn't empty, it's all at rivals'
  prices with enough of their three tickets left, and everyone could pay. It's then placed whole, at
  the board's prices. Otherwise nothing changes.
- No rival's move can place your slip or end your turn, and running out of time places no bet.
- The board has the prices that each player posted, and a slip has the tickets that were put on it.
- Settling gives each player exactly what their bets won or lost. It leaves the table's total
  unchanged, and nobody below zero.
- Everyone starts with 500 chips. In a whole game, chips only move by settling or by the 50 that a
  sure thing earns its hunter. A bet stands until its race is settled, even if a player leaves.

**Dice and time**
- A round goes from pricing through its turns to one race, and is then settled. The dice aren't
  rolled until the last turn is over, and their seed is a random number that's drawn just then.
- No move, and nobody's leaving, puts off a deadline without taking the game to a later stage.
- When a table acts on its deadline, the game moves to a later stage, unless a race is being shown.

**Secrets**
- The answer to `look`, `price`, `buy`, `sell` or `clear` is the same whatever the rivals' sealed
  prices and slips are, even if it's a refusal.
- Those moves send nothing to anyone else, and don't change what a rival sees when they look.
- The only move that unseals the prices is the last player's `ready`. Someone's leaving doesn't
  unseal them while a person who's still there isn't ready.

## What's only tested
- That each claim, such as "hare is in the top two", is true in the orders that its words say. The
  proofs about bets rest on this.
- How the dice roll, the judging of a race, the drawing of claims, the order of turns, the robots
  and the search for sure things that were missed.
- Reading commands, carrying out each valid move, and the wording and delivery of all that players
  are sent.
- That the other moves, the announcements and the robots give away no sealed price or slip. Random
  games are played twice with different secrets, and all that the rivals are sent is compared.
- How long each time limit is, that no move cuts one short, that the server acts on it, and that a
  race comes to an end.
- Players who stop reading, go silent, flood a table or act at the same moment, and what follows a
  panic.

That the market only opens from the pricing, that bets are only settled after a race, and that a
round only follows a settled one are checked at run time. The proof of a round's order relies on
those checks. Nothing checks whether the time that a reply takes could give away a secret.

test/play.py plays at 40 full tables of the built server, and compares each verdict, result and
settlement with a separate model of the rules.

## The code
Everything is in src/, with each module's tests beside it.

| Modules | Their job |
|-|-|
| order, race, card | Finishing orders, the dice, and the claims |
| bet, ledger, market | What bets gain, who can pay, and the posted prices |
| game | The phases of a round, and whose turn it is |
| finder, robot | The search for sure things, and computer players |
| command, view, manual | What players type and read |
| room, hall, ticker | One table and its clock, all the tables, and their deadlines |
| secrecy | The proofs that prices and slips stay private |
| talk, main | One connection, and the listener |
