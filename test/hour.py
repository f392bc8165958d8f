"""An hour of the made-up robot's motion at 100 Hz, with 100,000 sightings, and its true report."""
import json
import os

import lab

TIMES = [*range(-40, 3_600_000, 36), lab.RESET - 1, lab.RESET]


def report(*arguments):
    """Runs the built program, and returns each sighting's true time with its line."""
    result = lab.run([os.environ["PROGRAM"], *arguments], TIMES, capture_output=True, text=True)
    assert result.returncode == 1, result.stderr

    lines = [json.loads(line) for line in result.stdout.splitlines()]
    assert [line["id"] for line in lines] == [f"s{i}" for i in range(len(TIMES))]
    return zip(TIMES, lines)


def is_silent(ms):
    return lab.SILENCE.start - lab.SAMPLE_PERIOD < ms < lab.SILENCE.stop


def check_line(ms, line, base_fault):
    """`base_fault` is any reason, other than its reset, that the base's motion can't be read then."""
    if ms < 0:
        assert (line["reason"], line["link"]["frame"]) == ("no_calibration", "mast"), line
    elif lab.RESET - lab.SAMPLE_PERIOD < ms < lab.RESET:
        assert (line["reason"], line["link"]["frame"]) == ("reset", "base"), line
    elif base_fault:
        assert (line["reason"], line["link"]["frame"]) == (base_fault, "base"), line
    else:
        # The chord between two samples is up to a micrometre off the circle, and output is rounded.
        assert abs(complex(line["x"], line["y"]) - lab.CUP) < 3e-6, line
        assert line["status"] == "placed", line
        assert line["chain"][1]["calibration"] == ("m1" if ms < lab.REMOUNT else "m2"), line
