#!/usr/bin/env python3
"""A survey has to take under a second. Town 136 had the slowest in 450 games."""
import os
import resource
import subprocess

for town, passes in [(136, 6), (29, 4), (469, 7)]:
    # Processor time doesn't depend on what else the machine is doing. It includes the passes.
    before = resource.getrusage(resource.RUSAGE_CHILDREN).ru_utime
    output = subprocess.run(
        [os.environ["PROGRAM"], "--town", str(town)],
        input="pass\n" * passes + "survey\n", stdout=subprocess.PIPE, encoding="utf-8", check=True,
    ).stdout
    seconds = resource.getrusage(resource.RUSAGE_CHILDREN).ru_utime - before
    assert "Opens the way to" in output
    assert seconds < 1, f"the survey in town {town} took {seconds:.2f} s"
