# Notes

## Open questions
SPEC.md is a brief, so these were decided here. The owner may want them otherwise.

1. **What do the servers' APIs look like?** None is given, so this project defines them, in metres
   and degrees, with no sign-in.
2. **How long is a long gap?** More than 500 ms between two samples, unless `--max-gap` says otherwise.
3. **How does the log mark a reset?** Each sample has an `epoch`, which changes at every reset.
   Unlike a flag on one sample, that survives a lost sample. Poses after a reset are trusted.
4. **Does an older calibration come back when a newer one expires?** No. The part was moved in
   between, so the sighting is rejected.
5. **Which way is short for exactly half a turn?** Neither, so the sighting is rejected.

## Rules that always hold
1. Every sighting appears exactly once, either placed or rejected.
2. Motion is never interpolated across a long gap or a position reset, and never extrapolated.
3. Angles interpolate the short way around.
4. A sighting is placed only with the calibrations that were valid when it was seen.
5. A placed sighting went through an unbroken chain from its own frame to the map, and a rejected
   one names the link that broke.
6. A server's failure never moves a sighting, and is never passed off as missing data.
