# Notes

## Open questions about the spec
- **Who pays the bonus?** The spec only says that settling bets leaves the total unchanged. Here the
  house pays it, so a bonus is the one thing that adds chips to a table. A sure thing that gains 1
  chip earns all 50, so friends can feed one player bonuses at almost no cost to themselves.
- **Whose worst case?** Here it's each player's worst finishing order, over all of their bets on
  the race together with the whole new bundle. So bets that offset each other need less cover than
  they would one at a time.
- **Must a bundle be a sure thing?** Here it needn't. Any other bundle stands as a gamble, without
  the bonus.

## Rules that must always hold
1. My bundle is called a sure thing, and gets the bonus, exactly when it gains chips in every
   possible finishing order. Breaking even isn't a gain.
2. No bet is accepted that I or the other side couldn't pay in our worst case, so nobody ever ends
   up with fewer than no chips.
3. Settling pays me exactly what my bets won or lost, and leaves the table's total chips unchanged.
4. My bundle is accepted whole or not at all, only on my turn, and only at prices that my rivals
   posted, for no more tickets than they have left.
5. Nobody sees my prices until everyone's are final, and the dice aren't rolled until the betting
   is over.
6. A player who goes quiet or leaves can't hold up the table beyond its time limits, or get out of
   a bet.

## Other rules
The `rules` and `help` pages (src/manual.stet) give the stakes, the dice and the commands.
- No chips move until the race is settled, apart from a bonus, which is paid at once and can cover
  later bets.
- A bundle is judged by itself, without its owner's earlier bets. The bonus is 50 whatever its size.
- Prices are whole chips from 0 to 100, and can be changed until `ready`. If one line prices a
  claim twice, the later price stands.
- Pricing lasts 4 minutes. A claim that's still unpriced is then posted at 45 and 55.
- The poorest player hunts first, with ties by lot, and the second lap of turns is in reverse.
- A turn lasts 2 minutes, and is then passed. A refused bundle doesn't end it.
- A slip is private, can be filled while others hunt, and reserves no tickets. It's kept after a
  pass, until the round ends.
- A price's three tickets are shared by all rivals, first come, first served.
- When the betting ends, each person is shown the best sure thing of up to three single tickets
  that was still open to them, if there's one at the best prices.
- A player with no chips stays in, and can be on either side of bets that can't put them in debt.
- Players who end with the same chips share the win. The next game starts everyone afresh.
- Anyone at a table may set its robots or start its game. Nobody can join during a game.
- A table takes 30 `join` and `robots` lines at once, and then one a second, and refuses the rest.
  So nobody can flood the others at it until they're dropped for falling behind.
- If someone leaves or is disconnected during a game, a robot plays their seat to the end, and they
  can't take it back. A table closes when its last person leaves.
- A robot moves 2 seconds into its turn. If it takes over a turn, it moves 2 seconds later or at that
  turn's deadline, whichever is sooner.
- A bug in the server at a deadline, or as a player leaves, calls off that table's game. One in a
  player's move closes their connection.
- Commands and names ignore case. A name is a letter and then up to 11 letters or digits.
- A refused line is answered with `!` and the reason, and changes nothing.
- A connection is closed after a line of over 512 bytes, after 30 silent minutes, once 64 KB is
  waiting for it to read, or after a minute in which it takes none of what's waiting.
