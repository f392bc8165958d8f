#!/usr/bin/env python3
# Runs the built program over real sockets, on an hour of motion at 100 Hz with 100,000 sightings.
import json
import os

import lab

times = [*range(-40, 3_600_000, 36), lab.RESET - 1, lab.RESET]
result = lab.run([os.environ["PROGRAM"], "hour"], times, capture_output=True, text=True)
assert result.returncode == 1, result.stderr

lines = [json.loads(line) for line in result.stdout.splitlines()]
assert [line["id"] for line in lines] == [f"s{i}" for i in range(len(times))]

for ms, line in zip(times, lines):
    if ms < 0:
        assert (line["reason"], line["link"]["frame"]) == ("no_calibration", "mast"), line
    elif lab.RESET - lab.SAMPLE_PERIOD < ms < lab.RESET:
        assert (line["reason"], line["link"]["frame"]) == ("reset", "base"), line
    elif lab.SILENCE.start - lab.SAMPLE_PERIOD < ms < lab.SILENCE.stop:
        assert (line["reason"], line["link"]["frame"]) == ("gap", "base"), line
    else:
        # The chord between two samples is up to a micrometre off the circle, and output is rounded.
        assert abs(complex(line["x"], line["y"]) - lab.CUP) < 3e-6, line
        assert line["chain"][1]["calibration"] == ("m1" if ms < lab.REMOUNT else "m2"), line
