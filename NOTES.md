# Notes

## Open questions
SPEC.md is a brief, so these were decided here. The owner may want them otherwise.

1. **What do the servers' APIs look like?** None is given, so API.md defines them, in metres
   and degrees, with no sign-in.
2. **How long is a long gap?** More than 500 ms between two samples, unless `--max-gap` says otherwise.
3. **How does the log mark a reset?** Each sample has an `epoch`, which changes at every reset.
   Unlike a flag on one sample, that survives a lost sample. Poses after a reset are trusted, so if
   a reset zeroes the base and doesn't find it on the map again, later sightings are placed wrongly
   with no warning. They could be rejected instead.
4. **Does an older calibration come back when a newer one expires?** No. The part was moved in
   between, so the sighting is rejected.
5. **Which way is short for exactly half a turn?** Neither, so the sighting is rejected.
6. **Can a list be endless?** Pages are followed for as long as their cursors are new, so a server
   that always gives another keeps the program running. A limit could refuse a very long run.
7. **Should a page that isn't JSON be salvaged?** It isn't. One bare `NaN`, as Python writes, or one
   byte that isn't UTF-8 in the list of sightings means that there's no report.

## Rules that always hold
1. Every sighting appears exactly once, either placed or rejected.
2. Motion is never interpolated across a long gap or a position reset, and never extrapolated.
3. Angles interpolate the short way around.
4. A sighting is placed only with the calibrations that were valid when it was seen.
5. A placed sighting went through an unbroken chain from its own frame to the map, and a rejected
   one names the link that broke.
6. A server's failure never moves a sighting, and is never passed off as missing data.
7. A failed request costs only the sightings that needed it, unless the server has failed for a full
   minute.

## Other rules
- A sample at the sighting's very instant is used alone, even beside a gap or a reset.
- The log decides which frames move. A moving frame's calibrations aren't asked for, so a fixed
  offset needs a frame of its own.
- If several links are broken, one is named: the first from the sighting's frame upward that breaks
  the chain itself (a calibration or a circle), or else the first whose motion can't be used.
- If a link has several faults, its reason is the first that applies. For motion: `gap` if one side
  has no sample within `--max-gap`, `conflicting_samples`, `reset`, `gap`, `half_turn`. For a
  calibration, a conflict comes before an expiry.
- A record that's repeated exactly counts once, whether it's a sighting, a sample or a calibration.
- A sighting whose id is missing, empty or not text is rejected, with its whole `record` in place
  of `id`.
- An id, a cursor, or a robot's or a frame's name isn't text if it has half a surrogate pair, so the
  record, page or rig that it's in is unreadable. In a label, the half becomes U+FFFD.
- A sighting is unreadable if its time, in UTC, is outside the years 0000 to 9999. Motion is only
  asked for within those years.
- One unreadable calibration makes its frame's whole history unavailable. One unreadable sample
  does that to its request, which serves sightings up to 60 times `--max-gap` apart.
- A call is tried up to four times, for 10 s each, and up to eight run at once. Those retries are
  rationed once a server has failed many calls for 10 to 20 s. A Retry-After is obeyed between them,
  unless that would take the call past 50 s.
- If those tries find the server down or busy, the call is tried for 5 s more, unless it has taken
  25 s already. It pauses for 1 s each time, or for as much of a Retry-After as fits in 5 s.
- Down or busy means status 429, 502, 503 or 504, or a call that can't connect, hangs or breaks off.
  Any other answer, even a 404, a 500 or one page of a list, starts the server's minute again. So
  does each new frame or round.
- Angles are rounded to a millionth of a degree, and map positions to a micrometre.
