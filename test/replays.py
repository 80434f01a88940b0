#!/usr/bin/env python3
"""The same town and moves have to go on playing the same game, so that players can replay one.

Each digest covers all that a game prints after its opening. Record a new one only when the rules,
the rivals or the wording of a report or a map are meant to change.
"""
import hashlib

from program import run_game

EAST = [f"{a}{row} {b}{row}" for a, b in zip("ABCDEF", "BCDEFG") for row in range(1, 6)]
SOUTH = [f"{column}{row} {column}{row + 1}" for column in "ABCDEFG" for row in range(1, 5)]

PASSING = "pass\n" * 12

# This tries each street in turn. Most of the lines are refused, and those don't use up a round.
DIGGING = 12 * (
    "".join(f"lag {street}\n" for street in SOUTH)
    + "".join(f"bid {south} wide 40 or {east}\nbid {east}\n" for south, east in zip(SOUTH, EAST))
    + "".join(f"bid {street}\n" for street in SOUTH)
    + "pass\n"
)

GAMES = [
    ([3], PASSING, "26408abb6c7f8fe0"),
    (range(4, 24), PASSING, "b23aea8572b09457"),
    (range(24, 44), DIGGING, "c21710984eca6cdf"),
]

for towns, moves, recorded in GAMES:
    digest = hashlib.sha256()
    for town in towns:
        output = run_game(town, moves)
        assert output.splitlines()[-1].startswith("Spring has come.")
        digest.update(output[output.index("Round 1 of 12"):].encode())
    assert digest.hexdigest()[:16] == recorded, f"a game has changed in towns {towns}"
