# sightmap

sightmap works out where on the floor a robot saw things. The robot records each *sighting* from the
point of view of a sensor, such as a camera that turns on a mast, which rides on a moving base. This
command takes one recorded *run*, and prints each sighting's position on the floor map, or else says
why it can't be placed. It reads the sightings and the robot's motion from a log server, and dated
measurements of the robot from a calibration server.

These words are used throughout:
- A **frame** is one part's own coordinates, such as those of `camera`, `mast` or `base`. The
  floor's frame is `map`. Every other frame sits in a *parent* frame.
- A **link** joins a frame to its parent. Its *pose* is the shift and the turn between them.
- A **moving** frame's pose is logged many times, and each of those records is a *sample*. A pose
  between two samples is interpolated. A *reset* is a jump in the logged position, as when the robot
  finds itself on the map again. The log marks one by giving the samples after it a new `epoch`.
- A **fixed** frame's pose is measured now and then. Each of those measurements is a *calibration*,
  or a *mount*, and is valid from its date until it expires or is replaced.
- A **chain** is the links that lead from a sighting's frame to the map, such as from `camera` to
  `mast`, from `mast` to `base` and from `base` to `map`.
- A run's **rig** is the log's record of which robot it was, which of its frames moved, and what
  their parents were.
- A **stamp** is the time that the log gives a sighting or a sample. A sighting's *true instant* is
  when it was really seen, which is taken to be its stamp unless you pass `--clocks`.

## Try it
This builds the program as tmp/main, and runs it against a made-up robot's servers, which need only
Python. That robot drives in circles, and saw one cup, at (3, 4), five times.

    stet build
    python3 test/lab.py tmp/main

It prints a line for each sighting, and then the counts:

    {"id":"s0","status":"placed","at":"2027-01-05T10:00:01.005Z","frame":"camera","x":2.999999,"y":4,"chain":[{"frame":"camera","parent":"mast","samples":["2027-01-05T10:00:01.000Z","2027-01-05T10:00:01.010Z"]},{"frame":"mast","parent":"base","calibration":"m1"},{"frame":"base","parent":"map","samples":["2027-01-05T10:00:01.000Z","2027-01-05T10:00:01.010Z"]}]}
    {"id":"s1","status":"rejected","at":"2027-01-05T10:00:19.995Z","frame":"camera","link":{"frame":"base","parent":"map"},"reason":"reset","explanation":"base -> map: its position was reset between 2027-01-05T10:00:19.990Z and 2027-01-05T10:00:20.000Z"}
    {"id":"s2","status":"rejected","at":"2027-01-05T10:00:31.000Z","frame":"camera","link":{"frame":"base","parent":"map"},"reason":"gap","explanation":"base -> map: there's no sample near that time"}
    {"id":"s3","status":"placed","at":"2027-01-05T10:00:45.005Z","frame":"camera","x":3,"y":4.000001,"chain":[{"frame":"camera","parent":"mast","samples":["2027-01-05T10:00:45.000Z","2027-01-05T10:00:45.010Z"]},{"frame":"mast","parent":"base","calibration":"m2"},{"frame":"base","parent":"map","samples":["2027-01-05T10:00:45.000Z","2027-01-05T10:00:45.010Z"]}]}
    {"id":"s4","status":"rejected","at":"2027-01-05T09:59:59.995Z","frame":"camera","link":{"frame":"mast"},"reason":"no_calibration","explanation":"mast: it isn't a moving frame, and had no calibration at that time"}
    sightmap: 2 placed, 3 rejected

`s0` and `s3` are placed on the cup, to within a micrometre. The mast was moved between them, so they
use different calibrations. The other three are rejected. The base was reset just as `s1` was seen,
it logged no samples around `s2`, and `s4` is from before the mast was first calibrated. The command
exits with 1, which means that the report is whole but some sightings were rejected.

## Run it on your own robot
Give it the addresses of your two servers, and the run's name on the log server. [API.md](API.md)
says what the servers have to answer.

    LOG_URL=http://log.example CALIBRATION_URL=http://calibration.example tmp/main RUN > report.jsonl

It has options to set the longest gap between samples (`--max-gap`), to report only one period
(`--since` and `--until`), and to correct the sensors' clocks (`--clocks`). Each has a section below.

## Three mistakes that it can't see
Each of these puts sightings in the wrong place, with no warning, and the exit code can still be 0.
- **A fixed offset on a moving frame.** If the rig says that a frame moves, its calibrations are
  ignored. So a fixed offset needs a frame of its own. For a camera that turns on a bracket, log the
  camera's motion on the frame `bracket`, and calibrate `bracket`.
- **A clock that steps back.** It repeats some stamps, which can't be told apart. A sighting or a
  sample with such a stamp may be taken for one from the other side of the step, even with
  `--clocks`.
- **A reset that zeroes the base.** Poses after a reset are trusted. If the base starts again from
  zero without finding itself on the map, every later sighting is misplaced.

## The report
Standard output has a line of JSON for each sighting, in the log's order, and standard error has the
counts. A placed sighting has `x` and `y` on the map, in metres, and a `chain` with the calibration
or the two sample times that each link used. A rejected one has the broken `link`, a `reason` and an
`explanation`. `at`, `samples` and the sample times in explanations are as the log stamped them.

| Reason | What's wrong |
|-|-|
| `gap` | The samples around the instant are too far apart, or one side has none |
| `reset` | The position was reset between them |
| `half_turn` | They face exactly opposite ways, so there's no short way around |
| `no_calibration`, `expired_calibration` | No measurement was valid at the instant |
| `conflicting_samples`, `conflicting_calibrations`, `conflicting_clocks` | Two different ones have the same time |
| `no_clock`, `expired_clock` | The clock has measurements, but none was valid then |
| `clock_change` | One of the samples is from before the link's clock measurement began, or after it ended |
| `circular` | The chain goes in a circle |
| `overflow` | The position is too large for a floating-point number, or the true instant is outside the years 0000 to 9999 |
| `motion_unavailable`, `calibration_unavailable`, `clock_unavailable` | A server failed, or its answer can't be read |
| `unreadable_sighting`, `conflicting_sightings` | The sighting's own record is bad, or its id has different records. These have no `link` |

| Exit code | Meaning |
|-|-|
| 0 | Every sighting in the report was placed, or it has none |
| 1 | Some were rejected |
| 2 | The command line or a URL is wrong, or `--max-gap` names a frame that doesn't move in the run's rig. There's no report |
| 3 | The report is whole, but some were rejected because a server failed, so a rerun may place them |
| 4 | The run's rig or its list of sightings couldn't be read, so there's no report |
| 5 | The report couldn't all be written |

A signal or a closed pipe ends it with the shell's usual code, such as 141, and may cut the report
short.

## Gaps between samples
    tmp/main RUN --max-gap 250ms

`--max-gap` is the longest time between two samples to interpolate across, and is 500ms by default.
It may be repeated, and `FRAME=TIME`, split at the last `=`, is for that moving frame alone. So
`--max-gap odom=1s --max-gap 50ms`, in either order, allows 1 s for `odom` and 50 ms for the others.
Of two for one frame, or two bare ones, the last wins.

## One period of a run
    tmp/main RUN --since 2027-01-05T10:00:00Z --until 2027-01-05T11:05:00+01:00

A sighting that was seen before `--since`, or at or after `--until`, is left out. With `--clocks`,
that goes by its true instant. Each option takes a WHEN: an RFC 3339 time with its zone, which is
cut to the microsecond. Either may be given alone, and if one is repeated, the last wins. `--since`
has to be earlier than `--until`.

One that's left out has no line, and no mounts or motion are fetched for it. The whole list of
sightings is still read, and with `--clocks`, so are the clocks that stamped them. The other lines
are as they'd be without these options, and the exit code goes by them alone. The counts end with how
many were left out:

    sightmap: 2 placed, 0 rejected, 2 left out

If there's no telling when a sighting was seen, it may be from the period, so it keeps its rejected
line whatever its `at`. That's so if its record is unreadable, if its id has different records, or
if its own clock has no usable measurement or couldn't be fetched.

## Clocks
With `--clocks`, the calibration server is also asked how far ahead each sensor's clock was. A frame
has two, which are separate: one stamps its sightings, and the other its motion. An empty list of
measurements means that a clock is right, and a sighting in `map` needs none. Otherwise each
measurement's `ahead_us` says how many microseconds ahead the clock was, and is used as follows.
1. A sighting's true instant is its `at` minus the `ahead_us` that's valid at `at`.
2. Its chain and calibrations are those of the true instant.
3. Each moving link is read at the true instant plus the `ahead_us` of its own motion clock that's
   valid at the true instant. The rules on gaps, resets and turns apply there.
4. The stamp of each sample that's used, minus that same `ahead_us`, has to fall while that
   measurement applies.

If a measurement corrected the sighting's time, its line, placed or rejected, has the true instant in
`seen` and the measurement's id in `clock`. A link in `chain` has `clock` likewise. A fault in the
sighting's own clock has only its frame in `link`, and one in a motion clock has the parent too. The
explanation says which clock it is.

## Leap seconds
A time whose seconds are 60 is refused, as any unreadable time is. A sighting with one is an
`unreadable_sighting`, a sample or a measurement with one fails its whole list, and such a WHEN
exits 2. A leap second between two samples isn't counted, so they're taken to be a second closer than
they were, both in interpolating and for `--max-gap`.

## Time and memory
A run is held in memory: a million sightings over eight hours at 100 Hz took 1.5 GB and 5 s of CPU,
or 6 s with two clocks that were measured each second. The motion between sightings that share a
request is fetched too, so a sighting every 10 s needs most of the motion that one each second does.
Fields of a sighting that the program ignores, such as a picture, take memory too, even outside the
period. If a log gives everything the same stamp, the time grows with the square of the run's length.

## When a server fails
A failed request costs only the sightings that needed it, within the limits below. A server is busy
if it answers with status 429, 502, 503 or 504.
- If an otherwise healthy server is busy or refuses connections for up to 5 s, no sighting is lost.
  And whatever its Retry-After, one busy answer costs nothing if the server then answers in under
  10 s. There are two exceptions to both, which fail their request at once and aren't tried again:
  an answer with `x-should-retry: false`, and one that gives no length and is cut short by a clean
  close of the connection.
- A Retry-After of 50 s or more isn't waited out, so a server with a quota for each minute can cost
  sightings.
- The rest of a frame's motion, or of a round of calibrations or clocks, goes unasked only after its
  calls have found the server down or busy for 60 s, with no good answer in between. Those sightings
  say that they weren't asked for. (The sighted frames are one round, their parents the next, and so
  on. The sightings clocks are a round, and so are the motion clocks.)
- If the server stays down or hangs, that frame or round is over within three minutes.

These times don't count a pause of the program, as by Ctrl-Z. After one of any length, healthy
servers give the same report.

With the default `--max-gap`, one request for motion serves the sightings of up to 30 s, so a bad
stretch of the log costs only those within 31 s of it.

But an outage can't always be told from a very long bad stretch. One that takes over 60 s to get
through costs the rest of its frame, on a rerun too. That takes about 45 minutes of motion that's
refused at once, or 8 minutes that hangs, and more if sightings are rare. However they're spaced, 40
minutes or 6 are too short. A refusal that's slow, or has a Retry-After, can take as long as a hang.
A smaller `--max-gap` makes more requests, so a shorter stretch is enough.

## What's proved
Stet's prover has shown that the rules below hold for every input. They're about the records that
were fetched and read. That those are the right records, and all of them, is only tested. So is the
arithmetic that gives `x` and `y`.

**Every sighting appears once, unless it was seen outside the period**
- No record in the list of sightings is dropped, or replaced by a later one. Records with the same id
  are one sighting, which is `conflicting_sightings` exactly when they're read differently. Fields
  that the program ignores aren't compared.
- A sighting is left out exactly when its true instant is known, and is before the last `--since`, or
  at or after the last `--until`. So none is left out without those options, or if it's unreadable or
  conflicting, or its clock has no usable measurement or couldn't be fetched.
- If the exit code is 0, 1 or 3, and help wasn't asked for, standard output is exactly one line for
  each of the other sightings. The rules below are about those, with a period or without.
- That line has the sighting's id, and either its position or a reason and any link that broke.
- The exit code is then 0 if all were placed, 3 if a rejection blames a server, and otherwise 1.

**A placed sighting**
- It went through every link of an unbroken chain from its own frame to the map, and every link was
  read at one true instant.
- The true instant is its stamp, less the one measurement of its clock that was valid at the stamp.
  Any line, placed or rejected, has `seen` and `clock` exactly when a measurement corrected its time.
- Each moving link is read at that instant, plus the one measurement of its own motion clock that
  was valid then.
- With `--clocks`, a clock that's needed goes uncorrected only if its list is empty. Without it, none
  is corrected.
- A moving link's pose comes from a sample at that very time, or from the two around it. It never
  comes from two with a long gap, a reset or a change of clock measurement between them.
- A link's limit on gaps is the last `--max-gap` for its frame, or else the last with no frame, or
  else 500ms.
- A sample isn't used if a different one has the same time.
- An interpolated angle turns the short way, in step with the time.
- A calibration is used only if it had begun, hadn't expired and hadn't been replaced at the
  sighting's true instant. The same goes for a clock's measurement, at the time that it's looked up
  for.

**A rejected sighting, if its record is readable and not conflicting**
- It names a link on its own chain, and that link had that fault at that instant. Or else it names
  just its own frame, and its own clock had that fault.
- A sighting with a good clock and a good chain is placed, unless its position or its time
  overflows. Good samples, and a valid measurement that no other conflicts with, are never refused.

**Fetching**
- Every calibration, clock and stretch of motion that a sighting needs has an answer or a failure
  before placing begins. The failure may be that it wasn't asked for: when the program gives up on a
  server is only tested.
- A list is used only if every page that was asked for came with status 200, and one said that it was
  the last. A request for motion, calibrations or a clock that failed is kept as a failure, and not
  as an empty list.
- No moving frame that's used has an empty name, or a parent with one.
- Placing never panics, and following a chain always ends.

## What's only tested
The following are checked on examples and on generated inputs, but aren't proved.
- That each request asks for the right run, frame, clock and times, that its pages are joined whole,
  and that each answer or failure is matched with its question and filed under its own frame.
- That the lines are in the log's order.
- That a clock is asked for once, and only if a sighting may need it.
- That a sighting in the period has the very same line as it has without one, and that no mounts,
  motion clock or motion are asked for on account of one that's left out.
- That the robot and the moving frames are those of the log's rig, that a rig with an empty name is
  refused, and that a limit for a frame that doesn't move exits 2.
- Retries, time limits, pauses and outages, including all of "When a server fails", under simulated
  faults. A run that's killed isn't checked.
- Decoding the servers' JSON, including which sightings are unreadable, that no two names or epochs
  are read alike and that a time in a leap second is refused.
- Reading the command line, including each `FRAME=TIME` and WHEN, and that `--since` is earlier than
  `--until`.
- The floating-point arithmetic: a position between two samples, shifts, turns, rounding and
  converting degrees. The proofs call the same functions as the program does.
- The word that's printed for each fault, the explanations, a line's `label`, `at`, `frame` and
  `chain`, and the counts on standard error.
- Which link and fault is named when there are several.

Random runs are compared with a plain model (src/model.tests) on positions, chains, true instants,
broken links, reasons, periods, counts and exit codes. test/one_hour.py runs the built program on a
made-up robot whose true answer is known, and test/skewed_hour.py does so with three wrong clocks.
test/five_minutes.py picks five minutes out of 300,000 sightings, and test/readme_example.py runs
the example above. slow/paused_hour.py, which is run by hand, suspends the built program twice for
70 s.

## What's checked as it runs
Coordinates and angles have to be finite, and ids, sighted frames and calibrations' parents can't be
empty, or their record is unreadable. So is a sighting outside the years 0000 to 9999, an `ahead_us`
that isn't whole or is over a day, and an `epoch` that isn't whole, has an exponent or is outside
-9223372036854775808 to 18446744073709551615. Converting a finite angle is checked on every call,
and would panic if it failed.

## Where the code is
src/main.stet reads the command line and prints the report. src/survey.stet has the steps between
those, and is the place to start reading. The promises of "When a server fails" are kept by
src/tries.stet, which retries one call, and src/batches.stet, which gives up on a server.

A module's own tests are beside it. Those that run the whole program against fake servers are in
src/end_to_end/, by subject, and those of the command line are in src/main.tests.
[NOTES.md](NOTES.md) has the rules that a change has to keep. These two commands check it:

    stet prove --thorough
    stet test --thorough --scripts
