#!/usr/bin/env python3
"""With the player passing, the rivals should lag in most games, and still build widely."""
import os
import re
import subprocess

TOWNS = range(1, 51)

warm_houses = games_with_lagging = 0
for town in TOWNS:
    output = subprocess.run(
        [os.environ["PROGRAM"], "--town", str(town)],
        input="pass\n" * 12, stdout=subprocess.PIPE, encoding="utf-8", check=True,
    ).stdout
    warm_houses += int(re.findall(r"^Warm houses: (\d+) of 42\.$", output, re.M)[12])
    games_with_lagging += bool(re.search(r"^(Ember|Flint) lagged ", output, re.M))

assert games_with_lagging > len(TOWNS) / 2, f"rivals lagged in only {games_with_lagging} games"
assert warm_houses >= 24 * len(TOWNS), f"only {warm_houses / len(TOWNS)} houses were warm on average"
