// What can be wrong with one link of a chain at one instant.
pub type Fault =
  // The nearest sample on each side, if there's one within the longest allowed gap.
  | gap(before: Moment?, after: Moment?)
  | reset(before: Moment, after: Moment)
  | half_turn(before: Moment, after: Moment)
  | conflicting_samples(at: Moment)
  | motion_unavailable(why: Text)
  | calibration(Lapse)
  | clock(ClockKind, Lapse)
  // That measurement of the motion clock didn't apply when one of these samples was taken.
  | clock_change(id: Text, before: Moment, after: Moment)
  // That measurement of the sighting's clock takes it out of the years 0000 to 9999.
  | time_overflow(id: Text)
  // The link leads back to a frame that the chain has already passed.
  | circular
  // The position is too large for a floating-point number.
  | overflow

// Why no dated measurement applies.
pub type Lapse =
  // Nothing had been measured yet, or ever.
  | none_begun
  | expired(id: Text, at: Moment)
  | conflicting(id: Text, rival_id: Text)
  | unavailable(why: Text)

// Each frame has two clocks, which are named for what they stamp.
pub type ClockKind = sightings | motion

// The link may be fine, but a server didn't say.
pub fn Fault.is_server_failure(self) -> Bool {
  self is :motion_unavailable(_) | :calibration(:unavailable(_)) | :clock(_, :unavailable(_))
}

// A link is named by its frame, which has one parent at a time. That's unknown without a
// calibration, or if the sighting's own clock has the fault.
pub data BrokenLink { frame: Text, parent: Text?, fault: Fault }
