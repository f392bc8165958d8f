#!/usr/bin/env python3
# Runs the built program with --clocks on the hour of hour.py, stamped by three wrong clocks.
import hour
import lab

for ms, line in hour.report("skewed", "--clocks", "--max-gap", "base=3s", "--max-gap", "100ms"):
    assert lab.milliseconds(line["at"]) == ms + lab.sighting_lead(ms), line
    assert (lab.milliseconds(line["seen"]), line["clock"]) == (ms, f"c{ms // 1000}"), line

    # The base's own limit would bridge its silence, but its clock is measured again during it.
    spans_change = hour.is_silent(ms) or ms % 1000 > 1000 - lab.SAMPLE_PERIOD
    hour.check_line(ms, line, base_fault="clock_change" if spans_change else None)
    if line["status"] == "placed":
        assert [link.get("clock") for link in line["chain"]] == ["c0", None, f"c{ms // 1000}"], line
