# Notes

## Open questions about the spec
None.

## Rules that must always hold
1. My bundle is called a sure thing, and gets the bonus, exactly when it gains chips in every
   possible finishing order. Breaking even isn't a gain.
2. No bet is accepted that I or the other side couldn't pay in our worst case, and no gift that
   would leave its giver unable to. So nobody ever ends up with fewer than no chips.
3. Settling pays me exactly what my bets won or lost, and a gift moves exactly its amount from giver
   to receiver. Neither changes the table's total chips.
4. My bundle is accepted whole or not at all, only on my turn, and only at prices that my rivals
   posted, for no more tickets than they have left.
5. Nobody sees my prices until everyone's are final, and nobody else is sent my slip or my key.
6. The dice aren't rolled until the betting is over.
7. Going quiet, leaving, dropping and returning never move a chip or undo a bet. Nor can they hold
   up the table beyond its time limits, such as 4 minutes for the pricing and 2 for a turn.
8. Only my key gives another connection my seat, and one connection at most has it. No robot acts
   for me while I'm connected or my seat is held.
9. Only I can give away my chips. A robot never gives, even when it plays my seat.
10. While the betting is open, nobody's chips go down. Once the last hunt begins, only bets and
    bonuses change who wins.
11. No one connection can use up a table's limit on seat changes, and nobody can flood the others at
    a table.
12. A refused line changes nothing, and counts against no limit.

## Other rules
The `rules` and `help` pages (src/manual.stet) give the stakes, the dice and the commands.

**Pricing and hunting**
- Prices are whole chips from 0 to 100, and can be changed until `ready`. If one line prices a
  claim twice, the later price stands.
- Pricing lasts 4 minutes. A claim that's still unpriced is then posted at 45 and 55.
- The second lap of turns is in reverse. A turn lasts 2 minutes, and is then passed. A refused
  bundle doesn't end it.
- A robot moves 2 seconds into its turn. If it takes over a turn, it moves 2 seconds later or at that
  turn's deadline, whichever is sooner.
- A slip can be filled while others hunt, and is kept after a pass, until the round ends. It reserves
  no tickets: a price's three are shared by all rivals, first come, first served.
- A bundle is judged by itself, without its owner's earlier bets. But a player's worst case nets all
  of their bets on the race, together with the whole new bundle.
- The house pays the bonus at once, however small the sure thing, and it can cover later bets, as a
  gift can. Nothing else adds chips to a table, and bets move none until the race is settled.
- A player with no chips stays in, and can be on either side of bets that can't put them in debt.
- `bets` lists the oldest bet first, and its worst and best case leave out bonuses.
- When the betting ends, each person is shown the best sure thing of up to three single tickets
  that was still open to them, if there's one at the best prices.
- Players who end with the same chips share the win. The next game starts everyone afresh.

**Gifts**
- A gift is 1 chip or more, and its announcement says what the two players then have. It changes no
  clock, and counts towards who wins, but not in the `bets` column of the results.
- A seat's three gifts last from the start of one pricing to the next. Rejoining gives none back.
- A gift is refused for the first of these: a bad form or amount, no table or game, an unknown name,
  my own name, the wrong time, a fourth gift, more than I have, and more than I can spare.
- Until a race is settled, what I can spare goes by my worst case in all finishing orders, even once
  the pictures show how it ends. Winnings can't be given before they're paid, even if they're sure.
- In `give`, a word that can't be a name is a bad form, and an amount of any length is a number.
  `give 50 to` is a gift to a player called `to`.

**Seats and keys**
- Tables have no host or password. Anyone at one may set its robots or start its game. Nobody can
  join during a game, or at a table whose six seats are taken, even by robots.
- Each `join` gets a new key of 12 random letters or digits. It lasts, across games, until the seat
  is freed.
- Each drop starts a new hold, even if it was the server that closed the connection. The game treats
  a held seat as a silent person, who runs out of time if the hold lasts until a deadline or beyond.
- Outside a game nothing is held. A game's end frees every seat whose person is absent, even if the
  game is called off.
- The limit on tables with nobody connected wins even over a player who could otherwise have
  returned, and there's no share of it for each address.
- A connection whose seat is taken back stays open, at no table. Someone who returns in their own
  turn has until 2 minutes after it began.
- `rejoin` and any three words that match no seat get the same refusal, even from someone who's at a
  table, and nobody else is told.
- A seat takes 5 rejoins at once, and then one a second. That's apart from the limits on `join`.

**Connections**
- Commands, names and keys ignore case. A name is a letter and then up to 11 letters or digits.
- A refused line is answered with `!` and the reason.
- A connection is closed after a line of over 512 bytes, after 30 silent minutes, once 64 KB is
  waiting for it to read, or after a minute in which it takes none of what's waiting.
- A bug in the server at a deadline, or as a hold or a connection ends, calls off that table's game.
  One in a player's move or `leave` closes their connection, so their seat is held.
