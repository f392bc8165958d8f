// What can be wrong with one link of a chain at one instant.
pub type Fault =
  // The nearest sample on each side, if there's one within the longest allowed gap.
  | gap(before: Moment?, after: Moment?)
  | reset(before: Moment, after: Moment)
  | half_turn(before: Moment, after: Moment)
  | conflicting_samples(at: Moment)
  // Nothing had been measured yet, or ever.
  | no_calibration
  | expired_calibration(id: Text, at: Moment)
  | conflicting_calibrations(id: Text, rival_id: Text)
