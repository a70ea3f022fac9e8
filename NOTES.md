# Notes

## Open questions about the spec
- **Who pays the bonus?** The spec only says that settling bets leaves the total unchanged. Here the
  house pays it, so a bonus is the one thing that adds chips to a table.
- **Whose worst case?** Here it's each player's worst finishing order, over all of their bets on
  the race together with the whole new bundle. So bets that offset each other need less cover than
  they would one at a time.
- **Must a bundle be a sure thing?** Here it needn't. Any other bundle stands as a gamble, without
  the bonus.

## Rules that must always hold
1. My bundle is called a sure thing, and gets the bonus, exactly when it gains chips in every
   possible finishing order. Breaking even isn't a gain.
2. No bet is accepted that I or the other side couldn't pay in our worst case, so nobody ever ends
   up with fewer than no chips.
3. Settling pays me exactly what my bets won or lost, and leaves the table's total chips unchanged.
4. My bundle is accepted whole or not at all, only on my turn, and only at prices that my rivals
   posted, for no more tickets than they have left.
5. Nobody sees my prices until everyone's are final, and the dice aren't rolled until the betting
   is over.
6. A player who goes quiet or leaves can't hold up the table, or get out of a bet.
