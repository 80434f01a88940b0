#!/usr/bin/env python3
"""Plays whole games against the built program, and checks the rules on what it prints.

The proofs are about the game's state. This checks that the map and the ledger tell the same story.
"""
import random
import re
import subprocess
from collections import Counter, namedtuple
from itertools import product

from program import command

FIRMS = ["You", "Ember", "Flint"]
YARD = (3, 2)
CAPACITY = {"narrow": 5, "wide": 12}
PRICE = {"narrow": 20, "wide": 35}

Bid = namedtuple("Bid", "street price gauge has_won")


def name(street):
    return "-".join("ABCDEFG"[x] + str(y + 1) for x, y in street)


class Screen:
    """The last map in some output."""

    def __init__(self, text):
        lines = text.splitlines()
        top = max(i for i, line in enumerate(lines) if line.split() == list("ABCDEFG")) + 1
        rows = [line[2:].ljust(77) for line in lines[top:top + 9]]
        self.tally = lines[top + 9]
        self.sellers, self.frost, self.pipes, self.lagged = {}, {}, {}, set()
        for y in range(5):
            for x in range(7):
                cell = rows[2 * y][11 * x:11 * x + 11]
                self.sellers[x, y] = re.findall("[YEF]", cell[:5])
                if x < 6:
                    self.read_street(((x, y), (x + 1, y)), cell[5:])
                if y < 4:
                    self.read_street(((x, y), (x, y + 1)), rows[2 * y + 1][11 * x:11 * x + 11])

    def read_street(self, street, cell):
        pipe = re.search(r"([YEFyef])(\d*)", cell)
        if not pipe:
            self.frost[street] = int(cell.strip(" *.:") or 0)
            return
        gauge = "wide" if re.search("[═║]", cell) else "narrow"
        ends = street[::-1] if re.search("[←↑]", cell) else street
        self.pipes[street] = (pipe[1].upper(), gauge, int(pipe[2] or 0), *ends)
        if pipe[1].islower():
            self.lagged.add(street)


def check_steam(screen):
    balance = {junction: -len(sellers) for junction, sellers in screen.sellers.items()}
    balance[YARD] = -sum(balance.values())
    for _, gauge, steam, source, sink in screen.pipes.values():
        assert steam <= CAPACITY[gauge]
        balance[source] -= steam
        balance[sink] += steam
    assert not any(balance.values())
    assert screen.tally == f"Warm houses: {sum(map(len, screen.sellers.values()))} of 42."


def check_frost(before, after, is_snap):
    full, weak = {0: 2, 1: 1}, {0: 1}
    sources = [(YARD, weak if is_snap else full)] + [
        (end, weak if is_snap or street in after.lagged else full)
        for street, pipe in after.pipes.items() if pipe[2] for end in street
    ]
    for street, frost in after.frost.items():
        melted = max(
            melts.get(abs(x - hx) + abs(y - hy), -1)
            for x, y in street for (hx, hy), melts in sources
        )
        assert frost == min(max(before.frost[street] - melted, 0), 4)


def read_forecast(opening):
    listed = re.search(r"cold snaps in rounds ([34]), ([67]), (9|10), (11), (12)\.", opening)
    return list(map(int, listed.groups()))


def read_lags(report):
    return dict(re.findall(r"^(\w+) lagged (\S+) for 10\.$", report, re.M))


def read_bids(report):
    """Each firm's bid, if it made one. A lost bid's gauge isn't printed."""
    bids = {}
    for firm in FIRMS:
        if won := re.search(rf"^{firm} laid a (\w+) pipe in (\S+) for (\d+)\.$", report, re.M):
            bids[firm] = Bid(won[2], int(won[3]), gauge=won[1], has_won=True)
        elif lost := re.search(rf"^{firm} bid (\d+) for (\S+),", report, re.M):
            bids[firm] = Bid(lost[2], int(lost[1]), gauge=None, has_won=False)
        else:
            assert (f"{firm} passed." in report) != (firm in read_lags(report))
    return bids


def check_second_choice(second, bids, report):
    """Returns the second choice if it had to be dug, and checks what the report says of it."""
    lines = report.splitlines()
    if not second or bids["You"].has_won:
        assert "second choice" not in report
        return None
    assert report.count("second choice") == 1 and lines[0].startswith("You bid ")
    for rival, bid in bids.items():
        if bid.has_won and bid.street == second.street:
            assert lines[1] == f"Your second choice, {second.street}, went to {rival}."
            return None
    laid = f"You laid a {second.gauge} pipe in {second.street} for {second.price}"
    assert lines[1] == f"{laid}, as your second choice."
    return second


def check_auction(bids, dug_second, order, before, after, coins):
    thawed = [name(street) for street, frost in before.frost.items() if frost == 0]
    pipes = {name(street): pipe[:2] for street, pipe in before.pipes.items()}
    for firm, bid in bids.items():
        assert bid.street in thawed and PRICE[bid.gauge or "narrow"] <= bid.price <= coins[firm]

        # Of equal bids, max returns the first.
        bidders = [other for other in order if other in bids and bids[other].street == bid.street]
        assert bid.has_won == (firm == max(bidders, key=lambda other: bids[other].price))
        if bid.has_won:
            pipes[bid.street] = (firm[0], bid.gauge)
    if dug_second:
        pipes[dug_second.street] = ("Y", dug_second.gauge)
    assert pipes == {name(street): pipe[:2] for street, pipe in after.pipes.items()}


def bare_pipes(screen, firm):
    return [
        name(street) for street, pipe in screen.pipes.items()
        if pipe[0] == firm[0] and street not in screen.lagged
    ]


def check_lagging(lags, bids, before, after, coins):
    for firm, street in lags.items():
        assert street in bare_pipes(before, firm) and coins[firm] >= 10 and firm not in bids
    assert set(map(name, after.lagged)) == set(map(name, before.lagged)) | set(lags.values())


def check_tolls(accounts, screen, is_snap):
    """Works out from each firm's figures how often its loads went through each kind of pipe."""
    dear = screen.lagged if is_snap else set()  # These have a toll of 4, and cost 1 for pumping.
    usual_pumping, passages = 3 if is_snap else 1, Counter()
    for firm, (pumping, tolls_out, tolls_in) in accounts.items():
        # Every load in the firm's pipes, apart from its own, has paid it a toll.
        due = sum(
            pipe[2] * (4 if street in dear else 3)
            for street, pipe in screen.pipes.items() if pipe[0] == firm[0]
        )
        [(through_usual, through_dear)] = [
            (usual, pumping - usual * usual_pumping)
            for usual in range(pumping // usual_pumping + 1)
            if 3 * usual + 4 * (pumping - usual * usual_pumping) == tolls_out + due - tolls_in
        ]
        passages.update(usual=through_usual, dear=through_dear)
    assert passages["dear"] == sum(screen.pipes[street][2] for street in dear)
    assert passages["usual"] + passages["dear"] == sum(pipe[2] for pipe in screen.pipes.values())
    assert sum(paid - received for _, paid, received in accounts.values()) == 0


def check_firm(firm, report, after, coins, spent, is_snap):
    """Returns the firm's warm houses, its earnings, and its pumping and tolls."""
    row = re.search(rf"^{firm}((?: +\d+){{7}})$", report, re.M)[1]
    warm, sales, pumping, tolls_out, tolls_in, earned, coins_now = map(int, row.split())
    assert warm == sum(sellers.count(firm[0]) for sellers in after.sellers.values()) <= 12
    assert sales == (20 if is_snap else 14) * warm
    assert earned == sales - pumping - tolls_out + tolls_in
    assert coins_now == coins - spent + earned
    return warm, earned, (pumping, tolls_out, tolls_in)


def check_ending(report, ledger, coins):
    rows = re.findall(r"^(\d+|Total)((?: +\d+){9})$", report, re.M)
    assert [label for label, _ in rows] == [*map(str, range(1, 13)), "Total"]
    totals = [sum(column) for column in zip(*ledger)]
    assert [list(map(int, figures.split())) for _, figures in rows] == ledger + [totals]

    verdict, most = report.splitlines()[-1], max(coins.values())
    assert verdict.endswith(f" with {most:,} coins.")
    assert all((firm in verdict) == (coins[firm] == most) for firm in FIRMS)


def play(town, names_second_choices):
    """Bids and lags at random, and counts the tolls, each firm's bids and the second choices."""
    dice = random.Random(town)
    program = subprocess.Popen(
        command(town), stdin=subprocess.PIPE, stdout=subprocess.PIPE, encoding="utf-8",
    )

    def read_reply():
        reply = ""
        for line in program.stdout:
            reply += line
            if line.endswith("Bid or pass?\n"):
                break
        return reply

    report = read_reply()
    screen, coins, ledger, counts = Screen(report), dict.fromkeys(FIRMS, 60), [], Counter()
    snaps = read_forecast(report)
    for played in range(12):
        is_snap = played + 1 in snaps
        weather = "a cold snap" if is_snap else "mild"
        order = FIRMS[played % 3:] + FIRMS[:played % 3]
        prompt = f"Round {played + 1} of 12 (order: {', '.join(order)}). You have {coins['You']:,} "
        assert prompt in report and report.endswith(f"It's {weather}. Bid or pass?\n")

        thawed = [street for street, frost in screen.frost.items() if frost == 0]
        gauge = dice.choice(list(PRICE))
        price = PRICE[gauge] + dice.choice([0, 0, 15])
        street = name(dice.choice(thawed)) if thawed and price <= coins["You"] else None
        move = f"bid {street} {gauge} {price}" if street else "pass"
        bare, lagged = bare_pipes(screen, "You"), None
        if bare and coins["You"] >= 10 and dice.random() < 0.25:
            street, lagged = None, dice.choice(bare)
            move = f"lag {lagged}"
        second = None
        if street and names_second_choices:
            size = dice.choice([size for size in PRICE if PRICE[size] <= coins["You"]])
            second = Bid(name(dice.choice(thawed)), PRICE[size], size, has_won=False)
            move += f" or {second.street} {size}"
        print(move, file=program.stdin, flush=True)

        report = read_reply()
        before, screen = screen, Screen(report)
        try:
            assert f"The round was {weather}." in report
            check_steam(screen)
            check_frost(before, screen, is_snap)
            bids = read_bids(report)
            typed = [Bid(street, price, gauge, True), Bid(street, price, None, False)]
            assert bids.get("You") in (typed if street else [None])
            dug_second = check_second_choice(second, bids, report)
            check_auction(bids, dug_second, order, before, screen, coins)
            if second and not bids["You"].has_won:
                counts["second dug" if dug_second else "second taken"] += 1
            counts.update(bids.keys())
            lags = read_lags(report)
            assert lags.get("You") == lagged
            check_lagging(lags, bids, before, screen, coins)

            ledger.append([])
            accounts = {}
            for firm in FIRMS:
                spent = bids[firm].price if firm in bids and bids[firm].has_won else 0
                spent += 10 * (firm in lags)
                spent += dug_second.price if dug_second and firm == "You" else 0
                warm, earned, accounts[firm] = check_firm(
                    firm, report, screen, coins[firm], spent, is_snap
                )
                ledger[-1] += [warm, earned, spent]
                coins[firm] += earned - spent
                counts["tolls"] += accounts[firm][2]
            check_tolls(accounts, screen, is_snap)
        except (AssertionError, ValueError):
            print(f"town {town}, after {move}:\n{report}")
            raise

    assert program.wait() == 0
    check_ending(report, ledger, coins)
    return counts


totals = Counter()
for town, names_second_choices in product(range(1, 21), [False, True]):
    counts = play(town, names_second_choices)
    totals += counts
    assert counts["tolls"] > 0, f"nobody borrowed a pipe in town {town}"
    for rival in FIRMS[1:]:
        assert counts[rival] >= 6, f"{rival} bid in only {counts[rival]} rounds in town {town}"
assert totals["second dug"] and totals["second taken"], f"second choices went untried: {totals}"
