# What the two servers have to answer

Every call is a GET that's answered with status 200 and JSON. Other fields are ignored. Times are
RFC 3339, and are cut to the microsecond. One whose seconds are 60, as in a leap second, is
unreadable. Names, ids and cursors are strings.

A server has to take eight connections at once. It should give each answer a Content-Length, or send
it in chunks, since one with neither isn't tried again if it's cut short by a clean close. README.md
says what happens when a server is busy or down.

A page that isn't JSON is never salvaged. One bare `NaN`, as Python writes, or one byte that isn't
UTF-8 fails its whole list, and if that's the sightings there's no report. Send null for a number
that you lack. In a sighting, that costs only the one record. In a sample or a measurement, it still
fails the list.

A *pose* is `x`, `y` and `degrees`: where a frame's origin is in its parent frame, in metres, and
how far its x axis is turned counterclockwise from the parent's. The floor map is the frame `map`.

A *list* is `{"items": […], "next": "…"}`, in any order. Unless `next` is missing or null, the call
is made again with `&cursor=` and that text. A page can have up to 16 MiB. Pages are followed for as
long as their cursors are new, so a server that always gives another keeps the program running. A
cursor that comes back fails the list.

## The log server
`/rig?run=RUN` gives the run's robot, and the parent of each frame that moves. If any of those names
is empty, the rig is unreadable, and there's no report.

    {"robot": "rover", "moving": {"camera": "mast", "base": "map"}}

A moving frame's calibrations are never asked for, so a fixed offset needs a frame of its own.

`/sightings?run=RUN` lists the sightings. `x` and `y` are in `frame`, and `label` is optional.

    {"id": "s1", "at": "2027-01-05T10:00:00.050Z", "frame": "camera", "x": 2, "y": 0, "label": "cup"}

`/motion?run=RUN&frame=FRAME&from=TIME&to=TIME` lists all of a moving frame's samples between those
times, with both ends included. `epoch` is a whole number that takes a new value at every reset of
that frame's position. Poses after a reset are trusted, so it's the log's duty to give every pose in
its parent frame. If a reset zeroes the base without finding it on the map again, later sightings
are placed wrongly, with no warning.

    {"at": "2027-01-05T10:00:00Z", "x": 10, "y": 4, "degrees": 90, "epoch": 0}

The server should cut its stamps to the microsecond before it compares them with `from` and `to`.
Otherwise it can leave out a sample at the very end, and then `--since` or `--until` can change the
reason that a sighting is rejected for.

An `epoch` can be from -9223372036854775808 to 18446744073709551615. It's read exactly, and two are
the same only if they're the same number, as `7` and `7.0` are. One outside that range, or with an
exponent, is unreadable, and fails the list.

## The calibration server
`/mounts?robot=ROBOT&frame=FRAME` lists every measurement of a fixed frame, and is an empty list for
a frame that has none. One applies from `valid_from` until just before a later one's `valid_from`,
or its own optional `valid_until` if that's sooner.

    {"id": "m1", "parent": "base", "valid_from": "2027-01-01T00:00:00Z", "x": 0.5, "y": 0, "degrees": 0}

`/clocks?robot=ROBOT&frame=FRAME&stamps=sightings` lists every measurement of the clock that stamps
a frame's sightings, and with `stamps=motion`, of the one that stamps its samples. These are separate
clocks, and are only asked about with `--clocks`. An empty list means that the clock is right, and a
404 is a failure like any other.

    {"id": "c1", "valid_from": "2027-01-05T10:00:00Z", "ahead_us": 40000}

`ahead_us` is the stamp minus the true time, in whole microseconds with no exponent, up to a day
either way. Anything else fails the list. A measurement applies as a mount's does. The dates of a
sightings clock's are compared with the sighting's stamp, and those of a motion clock's with the
true time.
