"""How the scripts run the built program. This file has no #! line, so it isn't run as a test."""
import os
import subprocess


def command(town):
    return [os.environ["PROGRAM"], "--town", str(town)]


def run_game(town, moves):
    """All that the program prints for these lines."""
    return subprocess.run(
        command(town), input=moves, stdout=subprocess.PIPE, encoding="utf-8", check=True
    ).stdout
