// Values that both servers send.
import ./angle
import ./pose { Pose }

pub type Name = Text where not it.is_empty(), "can't be empty"

// The JSON reader takes "NaN" and "Infinity" for floats.
pub type Finite = F64 where it.is_finite(), "has to be finite"

pub fn to_pose(x: Finite, y: Finite, degrees: Finite) -> Pose {
  Pose { x, y, heading: angle.from_degrees(degrees) else panic("any finite angle wraps") }
}
