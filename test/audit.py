#!/usr/bin/env python3
"""Plays whole games against the built program, and checks the rules on what it prints.

The proofs are about the game's state. This checks that the map and the ledger tell the same story.
"""
import os
import random
import re
import subprocess

FIRMS = ["You", "Ember", "Flint"]
YARD = (3, 2)
CAPACITY = {"narrow": 5, "wide": 12}
PRICE = {"narrow": 20, "wide": 35}


def name(street):
    return "-".join("ABCDEFG"[x] + str(y + 1) for x, y in street)


class Screen:
    """The last map in some output."""

    def __init__(self, text):
        lines = text.splitlines()
        top = max(i for i, line in enumerate(lines) if line.split() == list("ABCDEFG")) + 1
        rows = [line[2:].ljust(77) for line in lines[top:top + 9]]
        self.sellers, self.frost, self.pipes = {}, {}, {}
        for y in range(5):
            for x in range(7):
                cell = rows[2 * y][11 * x:11 * x + 11]
                self.sellers[x, y] = re.findall("[YEF]", cell[:5])
                if x < 6:
                    self.read_street(((x, y), (x + 1, y)), cell[5:])
                if y < 4:
                    self.read_street(((x, y), (x, y + 1)), rows[2 * y + 1][11 * x:11 * x + 11])

    def read_street(self, street, cell):
        pipe = re.search(r"([YEF])(\d*)", cell)
        if not pipe:
            self.frost[street] = int(cell.strip(" *.:") or 0)
            return
        gauge = "wide" if re.search("[═║]", cell) else "narrow"
        ends = street[::-1] if re.search("[←↑]", cell) else street
        self.pipes[street] = (pipe[1], gauge, int(pipe[2] or 0), *ends)


def check_steam(screen):
    balance = {junction: -len(sellers) for junction, sellers in screen.sellers.items()}
    balance[YARD] = -sum(balance.values())
    for _, gauge, steam, source, sink in screen.pipes.values():
        assert steam <= CAPACITY[gauge]
        balance[source] -= steam
        balance[sink] += steam
    assert not any(balance.values())


def check_frost(before, after):
    hot = [YARD] + [end for street, pipe in after.pipes.items() if pipe[2] for end in street]
    for street, frost in after.frost.items():
        gap = min(abs(x - hx) + abs(y - hy) for x, y in street for hx, hy in hot)
        assert frost == min(max(before.frost[street] + {0: -2, 1: -1}.get(gap, 1), 0), 4)


def check_firm(firm, report, before, after, coins):
    """Returns the firm's coins after the round, and the tolls that it received."""
    thawed = [name(street) for street, frost in before.frost.items() if frost == 0]
    spent = 0
    if won := re.search(rf"^{firm} laid a (\w+) pipe in (\S+) for (\d+)", report, re.M):
        spent = int(won[3])
        assert won[2] in thawed and PRICE[won[1]] <= spent <= coins
    elif lost := re.search(rf"^{firm} bid (\d+) for (\S+),", report, re.M):
        assert lost[2] in thawed and PRICE["narrow"] <= int(lost[1]) <= coins
    else:
        assert f"{firm} passed." in report

    row = re.search(rf"^{firm}((?: +\d+){{7}})$", report, re.M)[1]
    warm, sales, pumping, tolls_out, tolls_in, earned, coins_now = map(int, row.split())
    assert warm == sum(sellers.count(firm[0]) for sellers in after.sellers.values()) <= 12
    assert sales == 14 * warm and earned == sales - pumping - tolls_out + tolls_in
    assert coins_now == coins - spent + earned

    # Every load in the firm's pipes, apart from its own, has paid it a toll.
    carried = sum(pipe[2] for pipe in after.pipes.values() if pipe[0] == firm[0])
    assert tolls_in == 3 * (carried - (pumping - tolls_out // 3))
    return coins_now, tolls_in


def play(town):
    """Bids at random, and returns the tolls that changed hands."""
    dice = random.Random(town)
    program = subprocess.Popen(
        [os.environ["PROGRAM"], "--town", str(town)],
        stdin=subprocess.PIPE, stdout=subprocess.PIPE, encoding="utf-8",
    )

    def read_reply():
        reply = ""
        for line in program.stdout:
            reply += line
            if line.endswith("Bid or pass?\n"):
                break
        return reply

    screen, coins, tolls = Screen(read_reply()), dict.fromkeys(FIRMS, 60), 0
    for _ in range(12):
        thawed = [street for street, frost in screen.frost.items() if frost == 0]
        gauge = dice.choice(list(PRICE))
        price = PRICE[gauge] + dice.choice([0, 0, 15])
        can_bid = thawed and price <= coins["You"]
        move = f"bid {name(dice.choice(thawed))} {gauge} {price}" if can_bid else "pass"
        print(move, file=program.stdin, flush=True)

        report = read_reply()
        before, screen = screen, Screen(report)
        try:
            check_steam(screen)
            check_frost(before, screen)
            for firm in FIRMS:
                coins[firm], received = check_firm(firm, report, before, screen, coins[firm])
                tolls += received
        except AssertionError:
            print(f"town {town}, after {move}:\n{report}")
            raise

    assert program.wait() == 0
    assert report.endswith(f" with {max(coins.values()):,} coins.\n")
    return tolls


for town in range(1, 21):
    assert play(town) > 0, f"nobody borrowed a pipe in town {town}"
