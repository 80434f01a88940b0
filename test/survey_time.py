#!/usr/bin/env python3
"""A survey has to take under a second. Town 136 had the slowest in 450 games."""
import resource

from program import run_game

for town, passes in [(136, 6), (29, 4), (469, 7)]:
    # Processor time doesn't depend on what else the machine is doing. It includes the passes.
    before = resource.getrusage(resource.RUSAGE_CHILDREN).ru_utime
    output = run_game(town, "pass\n" * passes + "survey\n")
    seconds = resource.getrusage(resource.RUSAGE_CHILDREN).ru_utime - before
    assert "Opens the way to" in output
    assert seconds < 1, f"the survey in town {town} took {seconds:.2f} s"
