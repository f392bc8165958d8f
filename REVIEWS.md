# Reviews

## 2027-01-09, at 479842e
All of this was seen in the built program, against loopback servers. Times are in seconds after
2027-01-05T10:00:00Z. "The cart" is TICKET.md's.

### Bugs, worst first
**1. With a millisecond of jitter, a short bad stretch of the log costs the rest of the run.**
- Input: default options. `base` moves on `map`, and is sampled every 0.1 s. There are 3,600
  sightings in `base`, one each second, and every other one is 1 ms late: 0, 1.001, 2, 3.001 and so
  on. The log server answers 504 at once to each request for motion that touches 600 to 1200, and
  answers all others well.
- Right: about 2,980 placed, and none unasked, as happens without the 1 ms. README.md says that with
  the default `--max-gap` and a sighting each second, it takes "about 45 minutes of motion that's
  refused at once, or 8 minutes that hangs" to lose the rest of a frame. No real sensor is exact, and
  these ten minutes are the case that the ticket of 777936a asked to have mended.
- Got: 599 placed, and 2,817 that say "it wasn't asked for", including all of the good last 40
  minutes. Exit 3 suggests a rerun, which gave the same counts.
- Likewise, if only 600 to 660 hangs, 599 are placed, against 3,507 without the 1 ms. Five refused
  minutes are enough too. Random jitter of up to 1 ms, or a sighting every 2 s, fares as badly.

**2. A sample in a leap second moves a sighting in the next second, with no warning.** This is rare:
the last one was in 2016.
- Input: `base` moves on `map`, with `x` 0.5 at `2016-12-31T23:59:60.5Z`, 1.4 at
  `2017-01-01T00:00:00.4Z` and 1.6 at `2017-01-01T00:00:00.6Z`, and all else 0. The server lists all
  three. A sighting is at (0, 0) in `base`, at `2017-01-01T00:00:00.5Z`.
- Right: `x` 1.5, or else a rejection. These are all RFC 3339 times, as API.md asks, and the first
  sample is a whole second before the sighting.
- Got: placed at `x` 0.5, exit 0. Its `samples` are both `2017-01-01T00:00:00.500Z`, which the log
  never stamped. A sighting stamped `23:59:60.5Z` also has its `at` printed as that time.

**3. An `epoch` of 2^63 or more makes good motion unavailable.**
- Input: the cart, with `"epoch": 9223372036854775808` in every sample, and a sighting at 3. Half of
  all random unsigned 64-bit ids are that large.
- Right: placed at `x` 4, as it is with an epoch that's one less. API.md asks only for "a whole number
  that takes a new value at every reset", and no page gives a limit.
- Got: `motion_unavailable`, with `"items[0].epoch": is out of range`, and exit 3.

### For the owner to decide
The first five are gaps that README.md, API.md or NOTES.md names.
1. **A clock that steps back misplaces sightings, with exit 0.** On the cart, `cam`'s sightings clock
   is 1 s ahead from 0, and right from 5. A sighting that's seen at 4.5, and so stamped 5.5, is placed
   at `x` 7.5 and not 5.5, and `--until` 5 leaves it out. With such a step of 1.03 s in `base`'s motion
   clock, one at 5.55 is placed at 6.814286 and not 7.55. The measurements show which stamps were
   repeated. Should those be rejected?
2. **A reset that zeroes the base misplaces all that follows, with exit 0.** If the cart's `x` starts
   again from 0 at 5, with a new epoch, a sighting at 6 is placed at 3 and not 8.
3. **One bad record anywhere makes a period exit 1,** as with `"x": null` at 9 and `--until` 5. This is
   NOTES.md's open question.
4. **One bare `NaN` in one sighting costs the whole report,** with exit 4.
5. **A server that always gives a new cursor keeps the program running.** It had asked for 117,000
   empty pages when it was stopped after 10 s.
6. **An answer with no Content-Length that's cut short by a clean close isn't tried again.** One such
   answer for the sightings exits 4 at once, and one for mounts rejects all that need them. With a
   length, with chunks or after a TCP reset, it's tried again and nothing is lost. NOTES.md counts a
   call that "breaks off" as down or busy, but also says that a page that isn't JSON is never salvaged.
7. **A server that serves one connection at a time does badly with eight calls at once.** With
   Python's `HTTPServer` and keep-alive, 80 sightings 2 s apart took 182 s, against under 0.1 s without
   keep-alive. Without it, but at 3 s for each request for motion, 37 of 40 were lost, though the
   server refused nothing. Should the number of calls at once be an option?
8. **A small `--max-gap` can make a request for every sighting.** With 30 ms for each answer, two hours
   of sightings at 5 Hz took 36,020 calls and 165 s with README.md's `50ms`, against 1,182 calls and
   12 s with `100ms`. The same sightings were placed.

### Tried, and found right
- 1,500 random runs (53,832 lines) against a new model in Python, on order, positions, reasons, broken
  links and exit codes. They had clocks, periods, limits for each frame, remounts, circles, ties,
  repeats and shuffled pages.
- Odd names and cursors, base URLs with a path or a query, numbers for times, huge and tiny numbers,
  repeated keys, deep nesting, malformed pages and rigs, odd options, and a full or closed output.
- Gzip, and a page of exactly 16 MiB. Up to 4.9 s of 429, 502, 503, 504, resets, hangs or cut bodies,
  with several Retry-Afters, and a real restart of the server, lost nothing. Lasting outages were over
  within 100 s.
- A million shuffled sightings (8 s of CPU, 1.1 GB), 100,000 mounts of one frame, 20,000 frames, and a
  chain of 1,000 links.

HTTPS wasn't tried.
