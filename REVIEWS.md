# Reviews

## 2027-01-09, after gifts were added
**No bug was found.** All of this was tried on the built server, over real connections:
- 281 whole random games at 150 tables at once, with robots, gifts in every phase, leaving, drops
  and rejoins. A separate model checked what one player at each table read: the boards, the turns,
  3,932 verdicts, 5,144 gifts, `bets`, missed sure things, race pictures, results and winners.
- Odd forms of `give`: signs, leading zeros, huge amounts, bad bytes, a player called `to`, several
  reasons to refuse at once, and a line that's cut off before its end. Lines of 512 and 513 bytes.
- The real clocks: a return after 88 and 91 seconds, a second drop, a turn that ends during a hold,
  a return just before a robot moves, and gifts to and from those seats. A shutdown and a restart.
- Floods of new games, wrong keys, `rules` and blank lines from eight strangers, the largest slip,
  and 3,000 tables of robots. Under the floods and the robots, a quiet table waited at most 8 ms.
- The time that `look` takes, which was the same whether a rival's sealed prices were high or low.

### For the owner to decide
**A bookmaker can get out of their posted prices with a gift, at no cost.** This is the open
question in NOTES.md, and it works, even in the middle of the hunter's turn:
1. ann posts A at 10 and 20, and bo posts it at 70 and 80. The board is shown.
2. cy, whose turn it is, puts `buy 3 A from ann` and `sell 3 A to bo` on her slip. That's a sure
   150, and the bonus.
3. ann gives all of her chips to bo, and cy's `submit` gets `! ann couldn't pay`.
4. cy passes, and bo gives ann her chips back.

No rule is broken, but `rules` says that rivals "can hold you to 3 tickets at each price". Two
friends can do this in every round, since it takes just one gift each way.

### Gaps that NOTES.md already gives as rules
Each was tried, and can still hurt a player:
- A stranger can join a table where someone is waiting for friends, `start` and `quit`. The friends
  are then refused until the game ends, or the one who waited leaves and joins again. A stranger's
  game at `main` likewise refuses everyone's plain `join NAME`.
- Two friends who post 50/50 and 51/51 earn a third the bonus of 50, for 1 chip between them.
- After a stranger starts and drops 1,000 games, someone who's cut off from a game against robots
  loses it at once. The owner has settled this.

One slip of wording: with one chip, `look` says `You have 1 chips.`

## 2027-01-09, a second look
**No bug was found.** This tried what the review above didn't, also on the built server:
- Fairness. The orders of 27,000 races fit the odds worked out exactly from the dice (chi-squared
  115, for 119 degrees of freedom), and those odds fit the form guide. The lot for turns was even,
  every hand had five different claims that overlap, and 27,000 keys were distinct and evenly spread.
- Memory, which stayed at 47 MB over three waves of 3,000 whole games.
- The long limits, on the real clock: 30 silent minutes at no table, halfway through a line and in a
  game, and a minute without reading. Both players who were cut off in a game got their seats back.
- Half-typed lines: while notices arrive, as the seat is taken back, and at 100 seconds a letter.
- Piped scripts, the server's output fed back to it, control bytes, first lines that resemble HTTP,
  odd forms of `robots`, `price`, `buy` and `sell`, and players called `from`, `a` and `aesop`.
- A server that's frozen across both a hold's end and a turn's deadline, in each order.
- The search for missed sure things, with tied prices and five players who have no chips. It took at
  most 16 ms, and with 40 tables repeating it, a quiet table waited at most 24 ms.
- The games' clocks, with 1,000 tables playing and 200 connections flooding. They ran 0.2 s late.

### For the owner to decide
None of these breaks a rule, but each was tried and can hurt a player:
- **Two players can take the win from a third by pooling their chips.** During the last race, cy led
  with 640, to ann's 560 and bo's 350. ann typed `give 560 bo`, and bo won with 910. The ticket says
  that gifts count towards who wins, but one person with two connections can do this too.
- **A stranger can keep friends from sitting down, even with seats free.** One who sits at a table
  and keeps sending `robots 0` uses up its limit on seat changes. All 15 of a friend's tries at
  `join` got `! The seats at table lob are changing too fast.` They'd have to use another table.
- **A full server keeps no room for someone whose seat is held.** With the server limited to 188
  connections, a stranger filled the spare ones, and then took the one that ann's drop had freed. Her
  return got `The server is full. Try again later.` Nobody who was connected was put out. This was
  on loopback, where one address may hold every connection. The listener's documentation says that an
  Internet address may only hold half.
