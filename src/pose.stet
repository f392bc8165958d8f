// Flat shifts and turns.
import ./angle { Angle }

// In metres.
pub data Point { x: F64, y: F64 }

// Where a frame's origin is in its parent frame, and which way its x axis points there.
pub data Pose { x: F64, y: F64, heading: Angle }

pub fn Point.is_finite(self) -> Bool { @x.is_finite() and @y.is_finite() }

// Takes a point in this pose's frame to the parent frame: it turns first, and then shifts.
pub fn Pose.to_parent(self, point: Point) -> Point {
  radians = angle.radians(@heading)
  (sin, cos) = (radians.sin(), radians.cos())
  Point { x: @x + cos * point.x - sin * point.y, y: @y + sin * point.x + cos * point.y }
}

// The pose `elapsed` of the way through `span`, moving in a straight line and turning the short
// way. Returns none if the headings are opposite.
pub fn between(start: Pose, end: Pose, elapsed: Int, span: Int) -> Pose? {
  require 0 <= elapsed <= span, span > 0

  claim result?.heading == angle.between(start.heading, end.heading, elapsed, span)

  share = F64(elapsed) / F64(span)
  Pose {
    x: start.x + (end.x - start.x) * share,
    y: start.y + (end.y - start.y) * share,
    heading: try angle.between(start.heading, end.heading, elapsed, span),
  }
}
