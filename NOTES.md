# Notes

## Rules that always hold
1. Every sighting appears exactly once, either placed or rejected, unless it's known to have been
   seen before a `--since`, or at or after an `--until`. Then it has no line, and is counted as left
   out. When every request succeeds, those options change no other line.
2. Motion is never interpolated across more than its own link's limit, a position reset or a change
   of clock measurement, and never extrapolated. Angles interpolate the short way around.
3. A placed sighting went through an unbroken chain from its own frame to the map, by the
   calibrations that were valid when it was seen. A rejected one names the link that broke.
4. With `--clocks`, every link of a placed sighting is read at one true instant. Each clock is
   corrected exactly once, and is taken to be right only if its list is empty.
5. A time or an epoch is never taken for a different one, beyond cutting to the microsecond.
6. A server's failure never moves a sighting, and is never passed off as missing data.
7. A sighting is rejected for a server's failure only if a request that it needed failed, or the
   server has failed for a full minute. A pause of the program is no such failure. A server that
   stays down is given up on within three minutes of running.

## Other rules
**The command line**
- Every TIME and WHEN has to be good, even one that a later one replaces.
- A WHEN is read as a server's time is, so a few forms beyond RFC 3339 pass, such as the zone `+0100`.
  The last `--since` and the last `--until` are compared after they're cut.
- Of the FRAMEs that don't move in the run's rig, the first is named, before the sightings are asked
  for. One that moves is accepted even if no sighting needs it.

**Reading records**
- The servers' APIs, and the rules for their pages, epochs and measurements, are those of API.md.
  There's no sign-in, and up to eight calls run at once.
- A record that's repeated exactly counts once, whether it's a sighting, a sample or a measurement.
- One unreadable calibration or clock measurement makes its whole list unavailable. One unreadable
  sample does that to its request.
- A sighting whose id is missing, empty or not text is rejected, with its whole `record` in place
  of `id`.
- An id, a cursor, or a robot's or a frame's name isn't text if it has half a surrogate pair, so the
  record, page or rig that it's in is unreadable. In a label, the half becomes U+FFFD.
- If a name or a cursor has the wrong type, the message names its field and says that it must be a
  string. It speaks of a surrogate pair only if there's half of one.

**Placing and reporting**
- A sample at the sighting's very instant is used alone, even beside a gap or a reset.
- An older calibration or clock measurement doesn't come back when a newer one expires, so the
  sighting is rejected.
- A new measurement of a motion clock is a change even if it has the same `ahead_us`.
- A measurement of 0 still corrects a time, so it's reported in `clock`, and a sighting has `seen`.
  A sighting whose own clock has a fault, even `overflow`, has neither.
- A period goes by a sighting's true instant even if that's outside the years 0000 to 9999. Without
  `--since` or `--until`, the counts don't speak of any that were left out.
- If several links are broken, one is named: the sighting's frame if its own clock has a fault, or
  else the first from that frame upward that breaks the chain itself (a calibration or a circle), or
  else the first whose motion clock or motion can't be used.
- If a link has several faults, its reason is the first that applies. For motion: its clock's fault,
  `motion_unavailable`, `gap` if one side has no sample within the link's limit,
  `conflicting_samples`, `reset`, `gap`, `half_turn`, `clock_change`. For a calibration or a clock,
  a conflict comes before an expiry.
- Angles are rounded to a millionth of a degree, and map positions to a micrometre.

**What's asked for**
- A sightings clock is asked for if a readable sighting is in its frame, other than `map`. A motion
  clock is asked for if its link is on a whole chain. Nothing more is asked for a sighting whose own
  clock has a fault, and no motion for an instant at which its link's clock has one.
- A request for motion serves the earliest sighting that's left, and all those up to 60 times its
  link's limit later. Motion is only asked for within the years 0000 to 9999, in UTC.

**Retries**
- A call is tried up to four times, and every try has its full 10 s. Those retries are rationed once
  a server has failed many calls for 10 to 20 s. A Retry-After is obeyed between them, unless the
  next try would begin 50 s or more into the call.
- If those tries find the server down or busy, the call is tried for 5 s more, unless it has taken
  25 s already. It waits for 1 s each time, or for as much of a Retry-After as fits in 5 s.
- A server is down if a call can't connect, hangs or breaks off. Any answer that isn't a busy one,
  even a 404, a 500 or one page of a list, starts the server's minute again. So does each new frame
  or round.
- A pause of the program, however long, counts as at most half a second toward a try, a call or the
  server's minute. It counts in full toward the ration of retries, and toward the 10 s of a TLS
  handshake, which is then tried again.
