// Values that both servers send.
import ./angle
import ./pose { Pose }

pub type Name = Text where not it.is_empty(), "can't be empty"

// The JSON reader takes "NaN" and "Infinity" for floats.
pub type Finite = F64 where it.is_finite(), "has to be finite"

pub spec fn is_pose(pose: Pose, x: F64, y: F64, degrees: F64) -> Bool {
  identical(pose.x, x) and identical(pose.y, y) and angle.from_degrees(degrees) == pose.heading
}

pub fn to_pose(x: Finite, y: Finite, degrees: Finite) -> Pose {
  claim is_pose(result, x, y, degrees)

  Pose { x, y, heading: angle.from_degrees(degrees) else panic("any finite angle wraps") }
}
