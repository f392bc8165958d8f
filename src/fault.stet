// What can be wrong with one link of a chain at one instant.
pub type Fault =
  // The nearest sample on each side, if there's one within the longest allowed gap.
  | gap(before: Moment?, after: Moment?)
  | reset(before: Moment, after: Moment)
  | half_turn(before: Moment, after: Moment)
  | conflicting_samples(at: Moment)
  | motion_unavailable(why: Text)
  // Nothing had been measured yet, or ever.
  | no_calibration
  | expired_calibration(id: Text, at: Moment)
  | conflicting_calibrations(id: Text, rival_id: Text)
  | calibration_unavailable(why: Text)
  // The link leads back to a frame that the chain has already passed.
  | circular
  // The position is too large for a floating-point number.
  | overflow

// The link may be fine, but a server didn't say.
pub fn Fault.is_server_failure(self) -> Bool {
  self is :motion_unavailable(_) | :calibration_unavailable(_)
}

// A link is named by its frame, which has one parent at a time. That's unknown without a
// calibration.
pub data BrokenLink { frame: Text, parent: Text?, fault: Fault }
