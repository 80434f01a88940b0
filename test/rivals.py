#!/usr/bin/env python3
"""With the player passing, the rivals should lag in most games, and still build widely."""
import re

from program import run_game

TOWNS = range(1, 51)

warm_houses = games_with_lagging = 0
for town in TOWNS:
    output = run_game(town, "pass\n" * 12)
    warm_houses += int(re.findall(r"^Warm houses: (\d+) of 42\.$", output, re.M)[12])
    games_with_lagging += bool(re.search(r"^(Ember|Flint) lagged ", output, re.M))

assert games_with_lagging > len(TOWNS) / 2, f"rivals lagged in only {games_with_lagging} games"
assert warm_houses >= 24 * len(TOWNS), f"only {warm_houses / len(TOWNS)} houses were warm on average"
