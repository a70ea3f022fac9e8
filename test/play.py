#!/usr/bin/env python3
"""Plays at 40 full tables of the built server at once, over real sockets.

A model that knows only the rules, and reads the claims from their English, predicts the answer to
each bundle and gift, the bets that a returning player is shown, and everyone's chips after the race.
Before that, more games are dropped than the server keeps. The argument is how many rounds to play,
1 to 3.
"""
import asyncio
import collections
import itertools
import os
import random
import re
import sys

PORT = int(os.environ["PORT"])
ROUNDS = int(sys.argv[1]) if len(sys.argv) > 1 else 1
ORDERS = list(itertools.permutations(["tortoise", "hare", "fox", "badger", "duck"]))
NAMES = [f"p{seat}" for seat in range(6)]
LETTERS = "ABCDE"
# The kinds of answer that every run has to meet. Only the third round can be too late for a gift.
BUNDLE_ANSWERS = {"A SURE THING", "A gamble", "refused"}
GIFT_ANSWERS = {"gift", "gift in a hunt", "fourth gift", "too few chips", "at stake"}
EXPECTED_ANSWERS = BUNDLE_ANSWERS | GIFT_ANSWERS | ({"too late"} if ROUNDS == 3 else set())
answers = collections.Counter()


def is_true(claim, order):
    match claim.split():
        case [a, "wins"]:
            return order[0] == a
        case [a, "or", b, "wins"]:
            return order[0] in (a, b)
        case [a, "is", "in", "the", "top", count]:
            return a in order[: {"two": 2, "three": 3}[count]]
        case [a, "comes", "last"]:
            return order[-1] == a
        case [a, "beats", *others]:
            return all(b in order[order.index(a) + 1 :] for b in others[::2])
    raise AssertionError(f"an unknown claim: {claim}")


def in_chips(count):
    return "1 chip" if count == 1 else f"{count} chips"


class Client:
    @classmethod
    async def join(cls, name, table):
        self = cls()
        await self.connect()
        self.send(f"join {name} {table}")
        self.way_back = (await self.find(rf"type: (rejoin {name} {table} [a-z0-9]{{12}})$"))[1]
        return self

    async def connect(self):
        self.reader, self.writer = await asyncio.open_connection("127.0.0.1", PORT)

    async def rejoin(self):
        """Moves to a new connection, and returns whether it got the seat."""
        old_writer = self.writer
        await self.connect()
        self.send(self.way_back)
        answer = await self.find("is back|^! No seat matches")
        old_writer.close()
        return answer[0] == "is back"

    def send(self, line):
        self.writer.write(line.encode() + b"\r\n")

    async def find(self, pattern):
        """Skips to the next line that matches."""
        while True:
            line = (await self.reader.readline()).decode()
            assert line, f"disconnected while waiting for {pattern!r}"
            if found := re.search(pattern, line):
                return found


class Round:
    def __init__(self, number, clients, chips, rng):
        self.number, self.clients, self.chips, self.rng = number, clients, chips, rng
        self.claims, self.prices = {}, {}
        self.bets = {name: [] for name in NAMES}
        self.left = collections.defaultdict(lambda: 3)
        self.gifts = collections.Counter()
        self.gains = {name: [0] * len(ORDERS) for name in NAMES}

    async def post_prices(self):
        for name, client in self.clients.items():
            await client.find("post your prices")
            for letter in LETTERS:
                self.claims[letter] = (await client.find(rf"^  {letter}  (.*?) +\?"))[1]
                bid = self.rng.randint(0, 90)
                ask = bid + self.rng.randint(0, 10)
                self.prices["sell", letter, name], self.prices["buy", letter, name] = bid, ask
                client.send(f"price {letter} {bid} {ask}")
            await self.maybe_give(name, "pricing")
            client.send("ready")

    def choose_bundle(self, hunter):
        offers = [offer for offer in self.prices if offer[2] != hunter and self.left[offer]]
        letter = self.rng.choice(LETTERS)
        buys, sells = ([o for o in offers if o[:2] == (side, letter)] for side in ("buy", "sell"))
        if buys and sells and self.rng.random() < 0.3:
            return {min(buys, key=self.prices.get): 1, max(sells, key=self.prices.get): 1}
        size = min(self.rng.choice([1, 3, 10, 50]), len(offers))  # 50 is the largest there is
        return {o: self.rng.randint(1, self.left[o]) for o in self.rng.sample(offers, size)}

    def gains_with(self, hunter, bundle):
        gains = {name: list(row) for name, row in self.gains.items()}
        for (side, letter, maker), tickets in bundle.items():
            buyer, seller = (hunter, maker) if side == "buy" else (maker, hunter)
            for at, order in enumerate(ORDERS):
                worth = 100 * is_true(self.claims[letter], order)
                gains[buyer][at] += tickets * (worth - self.prices[side, letter, maker])
                gains[seller][at] -= tickets * (worth - self.prices[side, letter, maker])
        return gains

    async def reconnect(self, name):
        client = self.clients[name]
        if self.rng.random() < 0.5:  # Otherwise the old connection still looks open.
            client.writer.transport.abort()
        assert await client.rejoin()

        shown = []
        pattern = r"^  ((?:bought|sold) .*?) +\((.*)\)|^Worst case.*|^You have no bets\."
        while (line := await client.find(pattern))[1]:
            shown.append(line.groups())
        assert shown == self.bets[name], (shown, self.bets[name])
        gains = self.gains[name]
        worst, best = (f"{gain:+}" if gain else "0" for gain in (min(gains), max(gains)))
        total = f"Worst case: {worst}. Best case: {best}." if shown else "You have no bets."
        assert line[0] == total, (line[0], total)

    async def maybe_give(self, giver, phase):
        for _ in range(self.rng.choice([0, 0, 1, 5])):
            await self.give(giver, phase)

    async def give(self, giver, phase):
        receiver = self.rng.choice([name for name in NAMES if name != giver])
        has, loss = self.chips[giver], max(-min(self.gains[giver]), 0)
        spare = has - loss
        amount = max(self.rng.choice([1, 20, 50, spare, spare + 1, 10**490]), 1)
        if self.number == 3 and phase != "pricing":
            kind, expected = "too late", "! There are no more gifts in this game."
        elif phase == "hunt":
            kind, expected = "gift in a hunt", "! Gifts have to wait until the betting is over."
        elif self.gifts[giver] == 3:
            kind, expected = "fourth gift", "! You've made your 3 gifts for this round."
        elif amount > has:
            kind, expected = "too few chips", f"! You only have {in_chips(has)}."
        elif amount > spare:
            kind = "at stake"
            expected = f"! Your bets could lose {loss}, so you can only spare {in_chips(spare)}."
        else:
            self.gifts[giver] += 1
            self.chips[giver] -= amount
            self.chips[receiver] += amount
            kind, expected = "gift", (
                f"{giver} gives {receiver} {in_chips(amount)}. "
                f"{giver} has {self.chips[giver]}, and {receiver} has {self.chips[receiver]}."
            )

        self.clients[giver].send(f"give {amount} to {receiver}")
        answer = (await self.clients[giver].find(rf"^({giver} gives|!) .*"))[0]
        assert answer == expected, (answer, expected)
        answers[kind] += 1

    async def take_turn(self, hunter):
        client, bundle = self.clients[hunter], self.choose_bundle(hunter)
        await client.find("Your turn")
        await self.maybe_give(hunter, "hunt")
        for (side, letter, maker), tickets in bundle.items():
            client.send(f"{side} {tickets} {letter} {maker}")
        if self.rng.random() < 0.5:
            client.send("bets")
            await client.find("^Worst case|^You have no bets")  # The whole slip has now arrived.
            await self.reconnect(hunter)
        client.send("submit")
        answer = (await client.find("^(A SURE THING|A gamble|! .*)"))[1]

        if not bundle:  # The rivals' tickets have all gone.
            assert answer.startswith("! Your slip is empty"), answer
            client.send("pass")
            return

        gains = self.gains_with(hunter, bundle)
        in_debt = [name for name in NAMES if self.chips[name] + min(gains[name]) < 0]
        if in_debt:
            assert any(answer.startswith(f"! {name} couldn't pay") for name in in_debt), answer
            answers["refused"] += 1
            client.send("clear\r\npass")
            return

        is_sure = all(new > old for new, old in zip(gains[hunter], self.gains[hunter]))
        assert answer == ("A SURE THING" if is_sure else "A gamble"), (answer, bundle)
        answers[answer] += 1
        self.chips[hunter] += 50 * is_sure
        self.gains = gains
        for offer, tickets in bundle.items():
            self.left[offer] -= tickets
            side, letter, maker = offer
            buyer, seller = (hunter, maker) if side == "buy" else (maker, hunter)
            price, claim = self.prices[offer], self.claims[letter]
            self.bets[buyer].append((f"bought {tickets} {letter} from {seller} at {price}", claim))
            self.bets[seller].append((f"sold {tickets} {letter} to {buyer} at {price}", claim))

    async def play(self):
        await self.post_prices()
        watcher = self.clients[NAMES[0]]
        for hunter in (await watcher.find(r"Turns: (.*)\."))[1].split(", "):
            await self.take_turn(hunter)

        await watcher.find("No more bets")
        for name in NAMES:
            await self.maybe_give(name, "race")

        order = tuple((await watcher.find(r"They finish: (.*)\."))[1].split(", "))
        for letter, claim in self.claims.items():
            shown = await watcher.find(rf"^  {letter}  (TRUE|false) +(.*)")
            assert shown.groups() == ("TRUE" if is_true(claim, order) else "false", claim)

        total = sum(self.chips.values())
        for _ in NAMES:
            name, chips = (await watcher.find(r"^  (p\d) +\S+ +(\S+)$")).groups()
            assert int(chips) == self.chips[name] + self.gains[name][ORDERS.index(order)] >= 0
            self.chips[name] = int(chips)
        assert sum(self.chips.values()) == total


async def play_table(number):
    clients = {name: await Client.join(name, f"t{number}") for name in NAMES}
    clients[NAMES[0]].send("start")
    chips, rng = dict.fromkeys(NAMES, 500), random.Random(number)
    for round_number in range(1, ROUNDS + 1):
        await Round(round_number, clients, chips, rng).play()


async def drop_solo_games():
    clients = []
    for number in range(1100):
        client = await Client.join("cy", f"solo{number}")
        client.send("robots 5\r\nstart")
        await client.find("seconds left")
        client.writer.write_eof()
        await client.reader.read()
        client.writer.close()
        clients.append(client)

    for number, client in enumerate(clients):
        assert await client.rejoin() == (number < 1000), number
        client.send("quit")
        await client.reader.read()
        client.writer.close()


async def main():
    server = await asyncio.create_subprocess_exec(
        os.environ["PROGRAM"], "--listen", f"127.0.0.1:{PORT}", stdout=asyncio.subprocess.PIPE
    )
    try:
        assert b"listening" in await server.stdout.readline()
        await asyncio.wait_for(drop_solo_games(), 80)
        await asyncio.wait_for(asyncio.gather(*map(play_table, range(40))), 120 * ROUNDS)
    finally:
        server.terminate()
        code = await server.wait()
    assert code == 0, f"the server exited with {code}"
    assert set(answers) == EXPECTED_ANSWERS, f"missing or extra: {EXPECTED_ANSWERS ^ set(answers)}"
    print(dict(answers))


asyncio.run(main())
