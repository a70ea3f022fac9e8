# Notes

## Open questions about the spec
None.

## Rules that must always hold
1. My bundle is called a sure thing, and gets the bonus, exactly when it gains chips in every
   possible finishing order. Breaking even isn't a gain.
2. No bet is accepted that I or the other side couldn't pay in our worst case, and no gift that
   would leave its giver unable to. So nobody ever ends up with fewer than no chips.
3. Settling pays me exactly what my bets won or lost, and leaves the table's total chips unchanged.
4. My bundle is accepted whole or not at all, only on my turn, and only at prices that my rivals
   posted, for no more tickets than they have left.
5. Nobody sees my prices until everyone's are final, and the dice aren't rolled until the betting
   is over.
6. A player who goes quiet or leaves can't hold up the table beyond its time limits, or get out of
   a bet. No dropping and returning stretches the pricing past 4 minutes, or a turn past 2.
7. Only my key gives another connection my seat, one connection at most has it, and nobody else is
   sent my key, sealed prices or slip.
8. Dropping and returning never move a chip or undo a bet, and no robot acts for me while I'm
   connected or my seat is held.
9. A gift moves exactly its amount from giver to receiver, so the table's total is unchanged. A
   refused one changes nothing.
10. Only I can give away my chips. A robot never gives, even when it plays my seat.
11. While the betting is open, nobody's chips go down.
12. Once the last hunt begins, only bets and bonuses change who wins.
13. No one connection can use up a table's limit on seat changes, and nobody can flood the others at
    a table.

## Other rules
The `rules` and `help` pages (src/manual.stet) give the stakes, the dice and the commands.
- No chips move until the race is settled, apart from a bonus or a gift, which is paid at once and
  can cover later bets.
- The house pays 50 for any sure thing, however small. Nothing else adds chips to a table.
- A bundle is judged by itself, without its owner's earlier bets. One that isn't sure stands as a
  gamble.
- A player's worst case nets all of their bets on the race, together with the whole new bundle.
- Prices are whole chips from 0 to 100, and can be changed until `ready`. If one line prices a
  claim twice, the later price stands.
- Pricing lasts 4 minutes. A claim that's still unpriced is then posted at 45 and 55.
- The poorest player hunts first, with ties by lot, and the second lap of turns is in reverse.
- A turn lasts 2 minutes, and is then passed. A refused bundle doesn't end it.
- A slip is private, can be filled while others hunt, and reserves no tickets. It's kept after a
  pass, until the round ends.
- A price's three tickets are shared by all rivals, first come, first served.
- When the betting ends, each person is shown the best sure thing of up to three single tickets
  that was still open to them, if there's one at the best prices.
- A player with no chips stays in, and can be on either side of bets that can't put them in debt.
- A gift is 1 chip or more, to anyone else at the table, even a robot or someone who's absent.
  Everyone is told of it, with what the two then have.
- Gifts are refused from when the board is shown until the hunt's last turn ends. Once the third
  round's board is shown, they're over for that game.
- A gift made before the board is shown may leave its giver unable to pay for bets at their prices.
  Friends may also pool their chips before the last hunt, in everyone's sight.
- Each seat has three gifts a round, from the start of its pricing until the next one's. Refused ones
  don't count, and rejoining gives none back.
- A gift changes no clock. It counts towards who hunts first in later hunts and who wins, but not
  in the `bets` column of the results.
- A gift is refused for the first of these: a bad form or amount, no table or game, an unknown name,
  my own name, the wrong time, a fourth gift, more than I have, and more than my standing bets leave
  spare.
- Until a race is settled, what I can spare goes by my worst case in all finishing orders, even once
  the pictures show how it ends. Winnings can't be given before they're paid, even if they're sure.
- In `give`, a word that can't be a name is a bad form, and an amount of any length is a number.
  `give 50 to` is a gift to a player called `to`.
- Players who end with the same chips share the win. The next game starts everyone afresh.
- Tables have no host or password. Anyone at one may set its robots or start its game. Nobody can
  join during a game.
- A connection may make 10 `join` and `robots` lines at once, and then one every 2 seconds, at all
  tables together. A table takes 30 at once, and then one a second. The rest are refused, and a line
  that's refused for any reason counts against neither.
- A stranger with many connections can still fill a table, or use up its limit.
- Each `join` gets a new key of 12 random letters or digits. It lasts, across games, until the seat
  is freed.
- A connection that ends during a game, other than by `quit`, has its seat held for 90 seconds, even
  if the server closed it. Each drop starts a new hold. The game treats a held seat as a silent
  person.
- A robot plays a seat once its hold runs out, and at once after `leave` or `quit`. If a hold lasts
  until a deadline or beyond it, its person runs out of time like anyone else.
- Outside a game nothing is held. A game's end frees every seat whose person is absent, even if the
  game is called off.
- A table closes once nobody at it is connected or held. At most 1,000 are kept with nobody
  connected, and a further one closes at once. That limit wins even over a player who could
  otherwise have returned, and there's no share of it for each address.
- A full server keeps no room for someone whose seat is held.
- `rejoin` takes back a seat that's held, played by a robot or on another connection, which stays
  open at no table. All that a robot did stands. Someone who returns in their own turn has until 2
  minutes after it began.
- `rejoin` and any three words that match no seat get the same refusal, even from someone who's at a
  table, and nobody else is told.
- A seat takes 5 successful rejoins at once, and then one a second, and refuses the rest. Wrong keys
  and the limits on `join` don't count against that.
- `bets` lists a player's standing bets, oldest first, with their worst and best case together,
  without bonuses.
- A robot moves 2 seconds into its turn. If it takes over a turn, it moves 2 seconds later or at that
  turn's deadline, whichever is sooner.
- A bug in the server at a deadline, or as a hold or a connection ends, calls off that table's game.
  One in a player's move or `leave` closes their connection, so their seat is held.
- Commands, names and keys ignore case. A name is a letter and then up to 11 letters or digits.
- A refused line is answered with `!` and the reason, and changes nothing.
- A connection is closed after a line of over 512 bytes, after 30 silent minutes, once 64 KB is
  waiting for it to read, or after a minute in which it takes none of what's waiting.
