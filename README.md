# sightmap

Places a robot's recorded sightings on the floor map. It reads a run's sightings and sampled motion
from a log server, and dated mounting measurements from a calibration server. [API.md](API.md) says
what they have to answer.

    stet build                      # writes tmp/main
    python3 test/lab.py tmp/main    # tries it on a made-up robot

With your own servers:

    LOG_URL=… CALIBRATION_URL=… tmp/main RUN --max-gap 250ms

`--max-gap` is the longest time between two samples to interpolate across, and is 500ms by default.

## The report
Standard output has a line of JSON for each sighting, in the log's order, and standard error has
the counts. A placed one has `x` and `y` on the map, in metres, and a `chain` with the calibration
or the two sample times that each link used. A rejected one has the broken `link`, a `reason` and
an `explanation`. Here are two, shortened:

    {"id":"s3","status":"placed",…,"x":3,"y":4.000001,"chain":[…,{"frame":"mast","parent":"base","calibration":"m2"},…]}
    {"id":"s1","status":"rejected",…,"link":{"frame":"base","parent":"map"},"reason":"reset","explanation":"base -> map: its position was reset between …"}

| Reason | What's wrong |
|-|-|
| `gap` | The samples around the instant are too far apart, or one side has none |
| `reset` | The position was reset between them |
| `half_turn` | They face exactly opposite ways, so there's no short way around |
| `no_calibration`, `expired_calibration` | No measurement was valid at the instant |
| `conflicting_samples`, `conflicting_calibrations` | Two different ones have the same time |
| `circular` | The chain goes in a circle |
| `overflow` | The position is too large for a floating-point number |
| `motion_unavailable`, `calibration_unavailable` | A server failed, or its answer can't be read |
| `unreadable_sighting`, `conflicting_sightings` | The sighting's own record is bad, or its id has different records. These have no `link` |

| Exit code | Meaning |
|-|-|
| 0 | Every sighting was placed |
| 1 | Some were rejected |
| 2 | The command line or a URL is wrong |
| 3 | The report is whole, but some were rejected because a server failed, so a rerun may place them |
| 4 | The run's rig or its list of sightings couldn't be read, so there's no report |
| 5 | The report couldn't all be written |

A run is held in memory: a million sightings over eight hours at 100 Hz took 1.4 GB.

## What's proved
These are about the records as they were read from the servers.

- Each sighting gets exactly one verdict.
- Among a link's fetched samples, a pose comes from one at that very instant or from the two around
  it, and never from two with a long gap or a reset between them. Two good ones are never refused.
- An interpolated angle is on the short arc, and as far along it as the time is.
- A calibration is used only if it had begun, hadn't expired and hadn't been replaced at the
  sighting's instant. If a frame's history has such a one, with no rival, it's found.
- A placed sighting went through every link of an unbroken chain from its own frame to the map.

## What's only tested
- Fetching and reading the right records, looking up a link's samples among them, and printing the
  report, also while the servers fail.
- The floating-point arithmetic of shifts and turns, and converting degrees. Whole runs are
  compared with a plain model, and with a made-up robot whose true answer is known.
- That a sighting with a good chain is placed, and that a rejection names the right link and reason.
