const close_race = Race {
  paths: [
    [3, 6, 9, 12, 15, 18, 21],
    [9, 18, 18, 21],
    [6, 12, 18, 23],
    [5, 10, 14, 19, 20],
    [0, 0, 8, 8, 16, 24],
  ],
  order: Order { fox: 1, hare: 2, badger: 3, duck: 4, tortoise: 5 },
}

expect track(close_race, 2).contains("\n  duck      D...................|  zz zz\n")

expect track(close_race, 4) == """

  After 4 rolls:
    tortoise  ------------T.......|   +3 +3
    hare      --------------------|H  2nd
    fox       --------------------|F  1st
    badger    -------------------B|   +4 +5
    duck      --------D...........|   +8 zz

  """

expect not close_race.is_decided_after(5) and close_race.is_decided_after(6)

expect standings(["ann", "bo", "cy"], [500, 550, 500], [470, 550, 530]) == """

         bets  chips
    bo      0    550
    cy    +30    530
    ann   -30    470

  """

expect winners(["ann", "bo"], [400, 600]) == "\nbo wins with 600 chips!\n"
expect winners(["ann", "bo", "cy"], [600, 300, 600]) == "\nann and cy tie with 600 chips!\n"

test "a player's bets leave out other people's, and are netted together" {
  cards = [Card.wins(:fox), :wins(:hare)]
  names: List<Text> = ["ann", "bo", "cy", "di"]
  standing = [
    Bet { card: cards[1], buyer: 0, seller: 1, price: 30, tickets: 3 },
    Bet { card: cards[0], buyer: 1, seller: 2, price: 0, tickets: 1 },
    Bet { card: cards[1], buyer: 2, seller: 0, price: 30, tickets: 3 },
  ]

  expect bets(cards, names, standing, 0) == """
      bought 3 B from bo at 30  (hare wins)
      sold 3 B to cy at 30      (hare wins)
    Worst case: 0. Best case: 0.

    """

  expect bets(cards, names, standing, 1).ends_with("Worst case: -210. Best case: +190.\n")
  expect bets(cards, names, standing, 3) == "You have no bets.\n"
}

expect refusal([], :cannot_give(:only_has(1))) == "You only have 1 chip."
expect refusal([], :cannot_give(:only_has(1000))) == "You only have 1000 chips."

expect gift(["ann", "bo", "cy"], [1499, 0, 1], 2, 0, 1000)
  == "cy gives ann 1000 chips. cy has 1, and ann has 1499.\n"
