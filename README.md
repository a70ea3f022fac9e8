# Odds on the Tortoise

A bookmaking game for 2 to 6 players, served over TCP. Five runners are about to race by dice. You
post buying and selling prices on five overlapping claims, such as "tortoise beats hare", and then
hunt through your rivals' prices for a bundle of bets that can't lose. The richest after three
races wins.

## Running it

    stet build
    tmp/main --listen 127.0.0.1:9000

Connect with any line-by-line client, such as `nc 127.0.0.1 9000`. Type `rules` to learn the game,
and `help` for the commands. To play alone against two robots:

    join ann
    robots 2
    start
    price A 30 40 B 20 30 C 50 60 D 10 20 E 40 50
    ready

On your turn, look for a rival who sells a claim for less than another buys it, or who buys a claim
for more than one that it implies. Put the bets on your slip, and place them together:

    buy A from aesop
    sell A to bayes
    submit

The server answers with the bundle's least gain and a bonus, or with a finishing order that spoils
it. Friends join the same table by name, as in `join bo den`. There are no accounts, and games are
only kept in memory.

## What's proved
- A bundle is judged a sure thing, and earns the bonus, exactly when it gains chips in every
  finishing order. The list of orders that it's checked against misses none.
- Whatever bets stand, every player can pay in every finishing order. A bundle is only refused for
  lack of chips if it would break that.
- Settling gives each player exactly what their bets won or lost. It leaves the table's total
  unchanged, and nobody below zero. Only a bonus changes the total.
- A bundle is accepted whole or changes nothing. It's only accepted on its owner's turn, at the
  prices on the rivals' board, and never beyond the three tickets that a price is good for.

## What's only tested
- That each claim, such as "hare is in the top two", is true in the orders that its words say.
- The dice, the judging of a race, the drawing of claims, the order of turns and the robots.
- Reading commands, carrying typed prices to the board, and all the text that players are sent,
  including that prices stay secret until everyone's are final.
- Time limits, players who leave or stop reading, and players who act at the same moment.

That the dice aren't rolled until the last turn is over is checked at run time.

test/play.py plays at 40 full tables of the built server, and compares each verdict and each
settlement with a separate model of the rules.

## The code
Everything is in src/, with each module's tests beside it.

| Modules | Their job |
|-|-|
| order, race, card | Finishing orders, the dice, and the claims |
| bet, ledger, market | What bets gain, who can pay, and the posted prices |
| game | The phases of a round, and whose turn it is |
| finder, robot | The search for sure things, and computer players |
| command, view, manual | What players type and read |
| room, hall, ticker | One table and its clock, all the tables, and their deadlines |
| talk, main | One connection, and the listener |
