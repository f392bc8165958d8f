#!/usr/bin/env python3
# Runs the built program with --clocks on the hour of one_hour.py, stamped by three wrong clocks.
import json
import os

import lab

times = [*range(-40, 3_600_000, 36), lab.RESET - 1, lab.RESET]
command = [os.environ["PROGRAM"], "skewed", "--clocks", "--max-gap", "base=3s", "--max-gap", "100ms"]
result = lab.run(command, times, capture_output=True, text=True)
assert result.returncode == 1, result.stderr

lines = [json.loads(line) for line in result.stdout.splitlines()]
assert [line["id"] for line in lines] == [f"s{i}" for i in range(len(times))]

for ms, line in zip(times, lines):
    assert lab.milliseconds(line["at"]) == ms + lab.sighting_lead(ms), line
    assert (lab.milliseconds(line["seen"]), line["clock"]) == (ms, f"c{ms // 1000}"), line

    # The base's own limit would bridge its silence, but its clock is measured again during it.
    is_silent = lab.SILENCE.start - lab.SAMPLE_PERIOD < ms < lab.SILENCE.stop
    if ms < 0:
        assert (line["reason"], line["link"]["frame"]) == ("no_calibration", "mast"), line
    elif lab.RESET - lab.SAMPLE_PERIOD < ms < lab.RESET:
        assert (line["reason"], line["link"]["frame"]) == ("reset", "base"), line
    elif is_silent or ms % 1000 > 1000 - lab.SAMPLE_PERIOD:
        assert (line["reason"], line["link"]["frame"]) == ("clock_change", "base"), line
    else:
        assert abs(complex(line["x"], line["y"]) - lab.CUP) < 3e-6, line
        assert line["chain"][1]["calibration"] == ("m1" if ms < lab.REMOUNT else "m2"), line
        assert [link.get("clock") for link in line["chain"]] == ["c0", None, f"c{ms // 1000}"], line
