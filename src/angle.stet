// Angles are whole microdegrees, so that wrapping around and finding the short way are exact.

pub const full_turn = 360_000_000
pub const half_turn = 180_000_000

// Counterclockwise is positive.
pub type Angle = Int where 0 <= it < full_turn
pub type Turn = Int where -half_turn < it < half_turn

// Accepts any number of whole turns in either direction. Returns none for infinity and NaN.
pub fn from_degrees(degrees: F64) -> Angle? {
  microdegrees = try (degrees.floor_mod(360.0) * 1e6).round().to_int()
  microdegrees.floor_mod(full_turn)
}

pub fn radians(angle: Angle) -> F64 { (F64(angle) / 1e6).to_radians() }

// How far apart two directions are, whichever way is nearer.
pub spec fn distance(a: Int, b: Int) -> Int { min((a - b).abs(), full_turn - (a - b).abs()) }

// Returns none for opposite directions, where neither way around is shorter.
pub fn short_turn(start: Angle, end: Angle) -> Turn? {
  claim (result is none) == (distance(start, end) == half_turn)
  claim if result is some(turn) { (start + turn).floor_mod(full_turn) == end }
  claim if result is some(turn) { turn.abs() == distance(start, end) }

  counterclockwise = (end - start).floor_mod(full_turn)
  if counterclockwise == half_turn { return none }
  if counterclockwise < half_turn { counterclockwise } else { counterclockwise - full_turn }
}

// The direction `elapsed` of the way through `span`, turning steadily the short way around.
pub fn between(start: Angle, end: Angle, elapsed: Int, span: Int) -> Angle? {
  require 0 <= elapsed <= span, span > 0

  claim (result is none) == (distance(start, end) == half_turn)

  // It never leaves the short arc: going by way of the result is no detour.
  claim if result is some(angle) {
    distance(start, angle) + distance(angle, end) == distance(start, end)
  }

  claim if result is some(angle) {
    distance(start, angle) == distance(start, end) * elapsed / span
  }

  turn = try short_turn(start, end)
  turned = Int(i128(turn.abs()) * elapsed / span)
  (if turn < 0 { start - turned } else { start + turned }).floor_mod(full_turn)
}
