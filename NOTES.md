# Notes

## Open questions
None.

## Rules that always hold
1. Every sighting appears exactly once, either placed or rejected.
2. Motion is never interpolated across a long gap or a position reset, and never extrapolated.
3. Angles interpolate the short way around.
4. A sighting is placed only with the calibrations that were valid when it was seen.
5. A placed sighting went through an unbroken chain from its own frame to the map, and a rejected
   one names the link that broke.
6. A server's failure never moves a sighting, and is never passed off as missing data.
7. A failed request costs only the sightings that needed it, unless the server has failed for a full
   minute.

## Other rules
- The servers' APIs are those of API.md, in metres and degrees, with no sign-in.
- A long gap is more than 500 ms between two samples, unless `--max-gap` says otherwise.
- Each sample has an `epoch`, which changes at every reset. Poses after a reset are trusted: it's
  the log's duty to give every pose in its parent frame.
- An older calibration doesn't come back when a newer one expires, so the sighting is rejected.
- Exactly half a turn has no short way around, so the sighting is rejected.
- Pages are followed for as long as their cursors are new.
- A page that isn't JSON is never salvaged. A server should send null for a number that it lacks.
- A sample at the sighting's very instant is used alone, even beside a gap or a reset.
- The log decides which frames move. A moving frame's calibrations aren't asked for, so a fixed
  offset needs a frame of its own.
- If several links are broken, one is named: the first from the sighting's frame upward that breaks
  the chain itself (a calibration or a circle), or else the first whose motion can't be used.
- If a link has several faults, its reason is the first that applies. For motion: `gap` if one side
  has no sample within `--max-gap`, `conflicting_samples`, `reset`, `gap`, `half_turn`. For a
  calibration, a conflict comes before an expiry.
- A record that's repeated exactly counts once, whether it's a sighting, a sample or a calibration.
- A sighting whose id is missing, empty or not text is rejected, with its whole `record` in place
  of `id`.
- An id, a cursor, or a robot's or a frame's name isn't text if it has half a surrogate pair, so the
  record, page or rig that it's in is unreadable. In a label, the half becomes U+FFFD.
- If a name or a cursor has the wrong type, the message names its field and says that it must be a
  string. It speaks of a surrogate pair only if there's half of one.
- A sighting is unreadable if its time, in UTC, is outside the years 0000 to 9999. Motion is only
  asked for within those years.
- One unreadable calibration makes its frame's whole history unavailable. One unreadable sample
  does that to its request, which serves sightings up to 60 times `--max-gap` apart.
- A call is tried up to four times, for 10 s each, and up to eight run at once. Those retries are
  rationed once a server has failed many calls for 10 to 20 s. A Retry-After is obeyed between them,
  unless that would take the call past 50 s.
- If those tries find the server down or busy, the call is tried for 5 s more, unless it has taken
  25 s already. It pauses for 1 s each time, or for as much of a Retry-After as fits in 5 s.
- Down or busy means status 429, 502, 503 or 504, or a call that can't connect, hangs or breaks off.
  Any other answer, even a 404, a 500 or one page of a list, starts the server's minute again. So
  does each new frame or round.
- Angles are rounded to a millionth of a degree, and map positions to a micrometre.
