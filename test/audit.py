#!/usr/bin/env python3
"""Plays whole games against the built program, and checks the rules on what it prints.

The proofs are about the game's state. This checks that the map and the ledger tell the same story.
"""
import random
import re
import subprocess
from collections import Counter, namedtuple
from itertools import product

from program import command

FIRMS = ["You", "Ember", "Flint"]
YARD = (3, 2)
CAPACITY = {"narrow": 5, "wide": 12}
PRICE = {"narrow": 20, "wide": 35}

# `owner` is the firm's letter, and the steam runs from `source` to `sink`.
Pipe = namedtuple("Pipe", "owner gauge steam source sink")

# A firm's row in a round's report.
Account = namedtuple("Account", "warm sales pumping tolls_out tolls_in earned coins")

# A bid as the report tells of it.
Bid = namedtuple("Bid", "street price gauge has_won")

# The line that the player types, and what it asks for. Its bid and second choice are Choices.
Choice = namedtuple("Choice", "street price gauge")
Move = namedtuple("Move", "line bid second_choice lag", defaults=[None, None, None])


def name(street):
    return "-".join("ABCDEFG"[x] + str(y + 1) for x, y in street)


class Screen:
    """The last map in some output."""

    def __init__(self, text):
        lines = text.splitlines()
        top = max(i for i, line in enumerate(lines) if line.split() == list("ABCDEFG")) + 1
        rows = [line[2:].ljust(77) for line in lines[top:top + 9]]
        self.tally = lines[top + 9]
        self.sellers, self.frost, self.pipes, self.lagged = {}, {}, {}, set()
        for y in range(5):
            for x in range(7):
                cell = rows[2 * y][11 * x:11 * x + 11]
                self.sellers[x, y] = re.findall("[YEF]", cell[:5])
                if x < 6:
                    self.read_street(((x, y), (x + 1, y)), cell[5:])
                if y < 4:
                    self.read_street(((x, y), (x, y + 1)), rows[2 * y + 1][11 * x:11 * x + 11])

    def read_street(self, street, cell):
        label = re.search(r"([YEFyef])(\d*)", cell)
        if not label:
            self.frost[street] = int(cell.strip(" *.:") or 0)
            return
        owner, steam = label.groups()
        gauge = "wide" if re.search("[═║]", cell) else "narrow"
        ends = street[::-1] if re.search("[←↑]", cell) else street
        self.pipes[street] = Pipe(owner.upper(), gauge, int(steam or 0), *ends)
        if owner.islower():
            self.lagged.add(street)

    def thawed(self):
        return [name(street) for street, frost in self.frost.items() if frost == 0]

    def layout(self):
        return {name(street): (pipe.owner, pipe.gauge) for street, pipe in self.pipes.items()}


def check_steam(screen):
    balance = {junction: -len(sellers) for junction, sellers in screen.sellers.items()}
    balance[YARD] = -sum(balance.values())
    for pipe in screen.pipes.values():
        assert pipe.steam <= CAPACITY[pipe.gauge]
        balance[pipe.source] -= pipe.steam
        balance[pipe.sink] += pipe.steam
    assert not any(balance.values())
    assert screen.tally == f"Warm houses: {sum(map(len, screen.sellers.values()))} of 42."


def check_frost(before, after, is_snap):
    full, weak = {0: 2, 1: 1}, {0: 1}
    sources = [(YARD, weak if is_snap else full)] + [
        (end, weak if is_snap or street in after.lagged else full)
        for street, pipe in after.pipes.items() if pipe.steam for end in street
    ]
    for street, frost in after.frost.items():
        melted = max(
            melts.get(abs(x - hx) + abs(y - hy), -1)
            for x, y in street for (hx, hy), melts in sources
        )
        assert frost == min(max(before.frost[street] - melted, 0), 4)


def read_forecast(opening):
    listed = re.search(r"cold snaps in rounds ([34]), ([67]), (9|10), (11), (12)\.", opening)
    return list(map(int, listed.groups()))


def read_lags(report):
    return dict(re.findall(r"^(\w+) lagged (\S+) for 10\.$", report, re.M))


def read_bids(report):
    """Each firm's bid, if it made one. A lost bid's gauge isn't printed."""
    bids = {}
    for firm in FIRMS:
        if won := re.search(rf"^{firm} laid a (\w+) pipe in (\S+) for (\d+)\.$", report, re.M):
            bids[firm] = Bid(won[2], int(won[3]), gauge=won[1], has_won=True)
        elif lost := re.search(rf"^{firm} bid (\d+) for (\S+),", report, re.M):
            bids[firm] = Bid(lost[2], int(lost[1]), gauge=None, has_won=False)
        else:
            assert (f"{firm} passed." in report) != (firm in read_lags(report))
    return bids


def check_own_move(move, bids, lags):
    """The report has the move that the player typed."""
    assert lags.get("You") == move.lag
    if move.bid:
        street, price, gauge = move.bid
        assert bids.get("You") in [Bid(street, price, gauge, True), Bid(street, price, None, False)]
    else:
        assert "You" not in bids


def check_second_choice(second, bids, report):
    """Returns the second choice if it had to be dug, and checks what the report says of it."""
    lines = report.splitlines()
    if not second or bids["You"].has_won:
        assert "second choice" not in report
        return None
    assert report.count("second choice") == 1 and lines[0].startswith("You bid ")
    for rival, bid in bids.items():
        if bid.has_won and bid.street == second.street:
            assert lines[1] == f"Your second choice, {second.street}, went to {rival}."
            return None
    laid = f"You laid a {second.gauge} pipe in {second.street} for {second.price}"
    assert lines[1] == f"{laid}, as your second choice."
    return second


def check_auction(bids, dug_second, order, before, after, coins):
    thawed, pipes = before.thawed(), before.layout()
    for firm, bid in bids.items():
        assert bid.street in thawed and PRICE[bid.gauge or "narrow"] <= bid.price <= coins[firm]

        # Of equal bids, max returns the first.
        bidders = [other for other in order if other in bids and bids[other].street == bid.street]
        assert bid.has_won == (firm == max(bidders, key=lambda other: bids[other].price))
        if bid.has_won:
            pipes[bid.street] = (firm[0], bid.gauge)
    if dug_second:
        pipes[dug_second.street] = ("Y", dug_second.gauge)
    assert pipes == after.layout()


def bare_pipes(screen, firm):
    return [
        name(street) for street, pipe in screen.pipes.items()
        if pipe.owner == firm[0] and street not in screen.lagged
    ]


def check_lagging(lags, bids, before, after, coins):
    for firm, street in lags.items():
        assert street in bare_pipes(before, firm) and coins[firm] >= 10 and firm not in bids
    assert set(map(name, after.lagged)) == set(map(name, before.lagged)) | set(lags.values())


def check_tolls(accounts, screen, is_snap):
    """Works out from each firm's figures how often its loads went through each kind of pipe."""
    dear = screen.lagged if is_snap else set()  # These have a toll of 4, and cost 1 for pumping.
    usual_pumping, passages = 3 if is_snap else 1, Counter()
    for firm, account in accounts.items():
        pumping, net_tolls = account.pumping, account.tolls_out - account.tolls_in
        # Every load in the firm's pipes, apart from its own, has paid it a toll.
        due = sum(
            pipe.steam * (4 if street in dear else 3)
            for street, pipe in screen.pipes.items() if pipe.owner == firm[0]
        )
        [(through_usual, through_dear)] = [
            (usual, pumping - usual * usual_pumping)
            for usual in range(pumping // usual_pumping + 1)
            if 3 * usual + 4 * (pumping - usual * usual_pumping) == net_tolls + due
        ]
        passages.update(usual=through_usual, dear=through_dear)
    assert passages["dear"] == sum(screen.pipes[street].steam for street in dear)
    assert sum(passages.values()) == sum(pipe.steam for pipe in screen.pipes.values())
    assert sum(account.tolls_out - account.tolls_in for account in accounts.values()) == 0


def spent_by(firm, bids, lags, dug_second):
    won = bids[firm].price if firm in bids and bids[firm].has_won else 0
    second = dug_second.price if dug_second and firm == "You" else 0
    return won + second + 10 * (firm in lags)


def read_account(report, firm):
    row = re.search(rf"^{firm}((?: +\d+){{7}})$", report, re.M)[1]
    return Account(*map(int, row.split()))


def check_account(firm, account, after, coins, spent, is_snap):
    assert account.warm == sum(sellers.count(firm[0]) for sellers in after.sellers.values()) <= 12
    assert account.sales == (20 if is_snap else 14) * account.warm
    assert account.earned == account.sales - account.pumping - account.tolls_out + account.tolls_in
    assert account.coins == coins - spent + account.earned


def check_ending(report, ledger, coins):
    rows = re.findall(r"^(\d+|Total)((?: +\d+){9})$", report, re.M)
    assert [label for label, _ in rows] == [*map(str, range(1, 13)), "Total"]
    totals = [sum(column) for column in zip(*ledger)]
    assert [list(map(int, figures.split())) for _, figures in rows] == ledger + [totals]

    verdict, most = report.splitlines()[-1], max(coins.values())
    assert verdict.endswith(f" with {most:,} coins.")
    assert all((firm in verdict) == (coins[firm] == most) for firm in FIRMS)


class Audit:
    """Follows one game by what it prints, and counts its tolls, bids and second choices."""

    def __init__(self, opening):
        self.snaps, self.screen = read_forecast(opening), Screen(opening)
        self.coins, self.ledger, self.counts = dict.fromkeys(FIRMS, 60), [], Counter()

    def round(self):
        return len(self.ledger) + 1

    def is_snap(self):
        return self.round() in self.snaps

    def weather(self):
        return "a cold snap" if self.is_snap() else "mild"

    def order(self):
        first = (self.round() - 1) % 3
        return FIRMS[first:] + FIRMS[:first]

    def check_prompt(self, text):
        order, coins = ", ".join(self.order()), self.coins["You"]
        assert f"Round {self.round()} of 12 (order: {order}). You have {coins:,} " in text
        assert text.endswith(f"It's {self.weather()}. Bid or pass?\n")

    def check_round(self, move, report):
        """Checks the report of the next round, and moves on to the one after."""
        before, after, is_snap = self.screen, Screen(report), self.is_snap()
        assert f"The round was {self.weather()}." in report
        check_steam(after)
        check_frost(before, after, is_snap)

        bids, lags = read_bids(report), read_lags(report)
        check_own_move(move, bids, lags)
        dug_second = check_second_choice(move.second_choice, bids, report)
        check_auction(bids, dug_second, self.order(), before, after, self.coins)
        check_lagging(lags, bids, before, after, self.coins)

        accounts = {firm: read_account(report, firm) for firm in FIRMS}
        spent = {firm: spent_by(firm, bids, lags, dug_second) for firm in FIRMS}
        for firm in FIRMS:
            check_account(firm, accounts[firm], after, self.coins[firm], spent[firm], is_snap)
        check_tolls(accounts, after, is_snap)

        self.count(move, bids, dug_second, accounts)
        self.advance(after, accounts, spent)

    def count(self, move, bids, dug_second, accounts):
        self.counts.update(bids.keys())
        self.counts["tolls"] += sum(account.tolls_in for account in accounts.values())
        if move.second_choice and not bids["You"].has_won:
            self.counts["second dug" if dug_second else "second taken"] += 1

    def advance(self, screen, accounts, spent):
        self.screen = screen
        self.coins = {firm: account.coins for firm, account in accounts.items()}
        self.ledger.append([
            figure for firm, account in accounts.items()
            for figure in (account.warm, account.earned, spent[firm])
        ])


def choose_move(dice, screen, coins, names_second_choices):
    """A legal move for the player, at random."""
    thawed, bare = screen.thawed(), bare_pipes(screen, "You")
    gauge = dice.choice(list(PRICE))
    price = PRICE[gauge] + dice.choice([0, 0, 15])
    bid = Choice(dice.choice(thawed), price, gauge) if thawed and price <= coins else None
    if bare and coins >= 10 and dice.random() < 0.25:
        street = dice.choice(bare)
        return Move(f"lag {street}", lag=street)
    if not bid:
        return Move("pass")

    line = f"bid {bid.street} {gauge} {price}"
    if not names_second_choices:
        return Move(line, bid)
    size = dice.choice([size for size in PRICE if PRICE[size] <= coins])
    second = Choice(dice.choice(thawed), PRICE[size], size)
    return Move(f"{line} or {second.street} {size}", bid, second)


def read_reply(program):
    """What the program prints, up to its next prompt or its end."""
    reply = ""
    for line in program.stdout:
        reply += line
        if line.endswith("Bid or pass?\n"):
            break
    return reply


def play(town, names_second_choices):
    """Audits one game, and returns its counts."""
    dice = random.Random(town)
    program = subprocess.Popen(
        command(town), stdin=subprocess.PIPE, stdout=subprocess.PIPE, encoding="utf-8"
    )
    report = read_reply(program)
    audit = Audit(report)
    for _ in range(12):
        audit.check_prompt(report)
        move = choose_move(dice, audit.screen, audit.coins["You"], names_second_choices)
        print(move.line, file=program.stdin, flush=True)
        report = read_reply(program)
        try:
            audit.check_round(move, report)
        except (AssertionError, ValueError):
            print(f"town {town}, after {move.line}:\n{report}")
            raise

    assert program.wait() == 0
    check_ending(report, audit.ledger, audit.coins)
    return audit.counts


totals = Counter()
for town, names_second_choices in product(range(1, 21), [False, True]):
    counts = play(town, names_second_choices)
    totals += counts
    assert counts["tolls"] > 0, f"nobody borrowed a pipe in town {town}"
    for rival in FIRMS[1:]:
        assert counts[rival] >= 6, f"{rival} bid in only {counts[rival]} rounds in town {town}"
assert totals["second dug"] and totals["second taken"], f"second choices went untried: {totals}"
