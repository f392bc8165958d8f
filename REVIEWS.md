# Reviews

## 2027-01-09, at 479842e
All of this was seen in the built program, against loopback servers. Times are in seconds after
2027-01-05T10:00:00Z. "The cart" is TICKET.md's.

### Bugs, worst first
**1. With a millisecond of jitter, a short bad stretch of the log costs the rest of the run.**
- Input: default options. `base` moves on `map`, and is sampled every 0.1 s. There are 3,600
  sightings in `base`, one each second, and every other one is 1 ms late: 0, 1.001, 2, 3.001 and so
  on. The log server answers 504 at once to each request for motion that touches 600 to 1200, and
  answers all others well.
- Right: about 2,980 placed, and none unasked, as happens without the 1 ms. README.md says that with
  the default `--max-gap` and a sighting each second, it takes "about 45 minutes of motion that's
  refused at once, or 8 minutes that hangs" to lose the rest of a frame. No real sensor is exact, and
  these ten minutes are the case that the ticket of 777936a asked to have mended.
- Got: 599 placed, and 2,817 that say "it wasn't asked for", including all of the good last 40
  minutes. Exit 3 suggests a rerun, which gave the same counts.
- Likewise, if only 600 to 660 hangs, 599 are placed, against 3,507 without the 1 ms. Five refused
  minutes are enough too. Random jitter of up to 1 ms, or a sighting every 2 s, fares as badly.

**2. A sample in a leap second moves a sighting in the next second, with no warning.** This is rare:
the last one was in 2016.
- Input: `base` moves on `map`, with `x` 0.5 at `2016-12-31T23:59:60.5Z`, 1.4 at
  `2017-01-01T00:00:00.4Z` and 1.6 at `2017-01-01T00:00:00.6Z`, and all else 0. The server lists all
  three. A sighting is at (0, 0) in `base`, at `2017-01-01T00:00:00.5Z`.
- Right: `x` 1.5, or else a rejection. These are all RFC 3339 times, as API.md asks, and the first
  sample is a whole second before the sighting.
- Got: placed at `x` 0.5, exit 0. Its `samples` are both `2017-01-01T00:00:00.500Z`, which the log
  never stamped. A sighting stamped `23:59:60.5Z` also has its `at` printed as that time.

**3. An `epoch` of 2^63 or more makes good motion unavailable.**
- Input: the cart, with `"epoch": 9223372036854775808` in every sample, and a sighting at 3. Half of
  all random unsigned 64-bit ids are that large.
- Right: placed at `x` 4, as it is with an epoch that's one less. API.md asks only for "a whole number
  that takes a new value at every reset", and no page gives a limit.
- Got: `motion_unavailable`, with `"items[0].epoch": is out of range`, and exit 3.

### For the owner to decide
The first five are gaps that README.md, API.md or NOTES.md names.
1. **A clock that steps back misplaces sightings, with exit 0.** On the cart, `cam`'s sightings clock
   is 1 s ahead from 0, and right from 5. A sighting that's seen at 4.5, and so stamped 5.5, is placed
   at `x` 7.5 and not 5.5, and `--until` 5 leaves it out. With such a step of 1.03 s in `base`'s motion
   clock, one at 5.55 is placed at 6.814286 and not 7.55. The measurements show which stamps were
   repeated. Should those be rejected?
2. **A reset that zeroes the base misplaces all that follows, with exit 0.** If the cart's `x` starts
   again from 0 at 5, with a new epoch, a sighting at 6 is placed at 3 and not 8.
3. **One bad record anywhere makes a period exit 1,** as with `"x": null` at 9 and `--until` 5. This is
   NOTES.md's open question.
4. **One bare `NaN` in one sighting costs the whole report,** with exit 4.
5. **A server that always gives a new cursor keeps the program running.** It had asked for 117,000
   empty pages when it was stopped after 10 s.
6. **An answer with no Content-Length that's cut short by a clean close isn't tried again.** One such
   answer for the sightings exits 4 at once, and one for mounts rejects all that need them. With a
   length, with chunks or after a TCP reset, it's tried again and nothing is lost. NOTES.md counts a
   call that "breaks off" as down or busy, but also says that a page that isn't JSON is never salvaged.
7. **A server that serves one connection at a time does badly with eight calls at once.** With
   Python's `HTTPServer` and keep-alive, 80 sightings 2 s apart took 182 s, against under 0.1 s without
   keep-alive. Without it, but at 3 s for each request for motion, 37 of 40 were lost, though the
   server refused nothing. Should the number of calls at once be an option?
8. **A small `--max-gap` can make a request for every sighting.** With 30 ms for each answer, two hours
   of sightings at 5 Hz took 36,020 calls and 165 s with README.md's `50ms`, against 1,182 calls and
   12 s with `100ms`. The same sightings were placed.

### Tried, and found right
- 1,500 random runs (53,832 lines) against a new model in Python, on order, positions, reasons, broken
  links and exit codes. They had clocks, periods, limits for each frame, remounts, circles, ties,
  repeats and shuffled pages.
- Odd names and cursors, base URLs with a path or a query, numbers for times, huge and tiny numbers,
  repeated keys, deep nesting, malformed pages and rigs, odd options, and a full or closed output.
- Gzip, and a page of exactly 16 MiB. Up to 4.9 s of 429, 502, 503, 504, resets, hangs or cut bodies,
  with several Retry-Afters, and a real restart of the server, lost nothing. Lasting outages were over
  within 100 s.
- A million shuffled sightings (8 s of CPU, 1.1 GB), 100,000 mounts of one frame, 20,000 frames, and a
  chain of 1,000 links.

HTTPS wasn't tried.

## 2027-01-09, a second look, at b6486fb
The code is the same, so all of the above still stands. This looks where that didn't, in the same
way, and its numbers go on from those.

### Bugs, worst first
**4. Pausing the program for a minute costs the rest of the run, and a healthy server is blamed.**
- Input: default options. `base` moves on `map`, and is sampled at 100 Hz. There are 3,600 sightings
  in `base`, one each second. The server answers every call well, at 1.25 MB/s. After 1 to 2.5 s, the
  program gets SIGTSTP, as from Ctrl-Z, and 70 s later SIGCONT, as from `fg`.
- Right: 3,600 placed and exit 0, as with no pause or one of 30 s. README.md says that motion goes
  unasked "only after its calls have found the server down or busy for 60 s", and it never was.
- Got: exit 3, with 496 to 1,240 placed, in five runs of five. Over 2,000 say "it wasn't asked for,
  since the server had failed for a minute: responded with 200, but the call's timeout … ran out".
- At full loopback speed, at 100 Hz or 1 kHz, five of five paused runs also lost sightings, and four of
  them left the rest unasked. A pause of 55 s during a 3 MB page of sightings exits 4, with no report.
  With answers of about 1 KB, nothing was lost. A rerun with no pause is whole.

**5. One busy answer loses its call if its Retry-After is a little under 50 s.**
- Input: the cart, with a sighting at 3. The first request for the sightings gets 503 with
  `Retry-After: 45`. Every later one is answered well, in 6 s.
- Right: placed, and exit 0, as it is with `Retry-After: 30` or `60`. README.md says "If an otherwise
  healthy server is busy … for up to 5 s, no sighting is lost", and NOTES.md gives each try 10 s.
- Got: exit 4 after 50 s, with no report and "no response in time". The server got two requests for
  the sightings. The same on `/motion` exits 3, and so does `Retry-After: 48` on `/mounts` with answers
  in 3 s.

**6. A period can change why a sighting is rejected, if samples are stamped in nanoseconds.** This is
rare, and moves no sighting.
- Input: the cart, but its only samples are at 2.9 with epoch 0, and at 3.5000004 and 3.6 with epoch 1.
  Sightings are at 3 and 3.55. The server compares `from` and `to` with its stamps as they're written,
  and doesn't cut them first. Run it with no options, and then with `--until` 3.2.
- Right: the same line for the one at 3 in both, by rule 9 of NOTES.md, since every request succeeds.
- Got: `reset` in the whole run, and `gap` in the period.

**7. A still robot whose stamps are stuck takes time that grows with the square of the run.** This is
rare too: it takes a log that gives everything one time, as when stamps are never set.
- Input: 108,000 sightings in the cart's `cam`, all at 0, and 360,000 identical samples of `base`, all
  at 0, in pages of 10,000. That's an hour at 30 Hz and 100 Hz.
- Right: a few seconds. It takes 3 s with stamps that advance, and NOTES.md says that an exact repeat
  counts once.
- Got: the right lines, after 91 s. With three samples for each, 10,000, 20,000 and 40,000 sightings
  took 0.9, 3.2 and 13.6 s.

Bug 3 also has another form: an `epoch` that's written `1e3` or `1e+16` makes good motion unavailable.
API.md rules out an exponent only in `ahead_us`.

### For the owner to decide
The first two are gaps that NOTES.md names.

9. **A moving frame's calibrations are ignored, with exit 0.** If the cart's rig also lists `cam` as
   moving on `base`, with samples that are all 0, a sighting at 3 is placed at `x` 3 and not 4. SPEC.md's
   camera turns on a mast, so a lab may well log its turn and measure its offset under one name.
   README.md and API.md don't warn of it.
10. **A quota for each minute loses sightings, though the server says when to come back.** With 100
    requests for motion a minute, and then 429 with a true Retry-After of up to 60 s, 32 of 250 sightings
    2 s apart were lost, with exit 3. Should a wait of over 50 s be obeyed?
11. **A 503 with `x-should-retry: false` isn't tried for 5 s more.** Two seconds of those cost 24 of 200
    sightings. The code means it, but README.md's promise about 5 s has no such exception.
12. **Go's usual empty values fail a list.** `"next": ""` on the last page exits 4 with "the server's pages
    go in a circle", and `"items": null` for a clock that's right rejects its sightings. API.md allows
    neither, but the second explanation has advice that's meant for a Stet programmer: "give the field
    an empty default, such as `= []`".
13. **Ignored fields of sightings take memory, even outside the period.** With a 20 KB picture in each of
    50,000 sightings, a period of 100 of them took 1.1 GB, against under 0.2 GB without the pictures.

### Tried, and found right
- HTTPS, by address and by name, with TLS 1.2 too. An untrusted certificate is refused at once, and
  4.5 s of handshakes that were closed, reset, refused or left hanging lost nothing. IPv6, proxy
  variables with a loopback server, 103 Early Hints, and a cursor of 20,000 characters.
- 150 runs (4,739 lines) built from a known answer, all within 3 µm. They had nanosecond stamps in mixed
  zones, three wrong clocks, a remount, a period, coordinates in the millions, and dates in the years 1
  and 9999, across the start of 1970 and on a leap day.
- Rate limits of 1 to 10 calls a second, with a Retry-After or without. Ignored fields that are huge,
  nested, repeated or named almost like real ones. Limits from 1 µs to 1,000 days, and odd WHENs.
- SIGINT, SIGTERM and SIGHUP while fetching, a slow non-blocking pipe, and a closed or full standard
  error.
