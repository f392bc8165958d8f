#!/usr/bin/env python3
# Runs the built program on five minutes of a two-hour run with 300,000 sightings and wrong clocks.
import os

import lab

times = range(0, 7_200_000, 24)
since, until = 24_000, 324_000
command = [os.environ["PROGRAM"], "skewed", "--clocks"]
period = ["--since", lab.stamp(since), "--until", lab.stamp(until)]
result = lab.run(command + period, times, capture_output=True, text=True)
assert result.returncode == 1, result.stderr

# A sighting's line doesn't depend on the others, so ten minutes of the run can stand for all of it.
unfiltered = lab.run(command, times[:25_000], capture_output=True, text=True)
lines = [line for ms, line in zip(times, unfiltered.stdout.splitlines()) if since <= ms < until]
assert len(lines) == 12_500 and result.stdout.splitlines() == lines

placed = sum('"status":"placed"' in line for line in lines)
assert result.stderr == f"sightmap: {placed} placed, {12_500 - placed} rejected, 287500 left out\n", result.stderr
