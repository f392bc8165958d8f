// Values that both servers send.
import json { Json, RawJson }
import time
import ./angle
import ./pose { Pose }

// The JSON reader turns half a surrogate pair into U+FFFD, which suits a label, but would make two
// names into one. So any text that's compared, or sent back to a server, is read as an Exact.
// T is a Text, or an optional one.
pub data Exact<T> { value: T }

// A stand-in has only one `rejection`, so the wrong type is refused here, with its own message.
pub type Quoted<T: Json + Owned> = RawJson
  where json.try_decode<T>(it.text()) is not none, "must be a string"

pub Exact<T: Json + Owned> is StandIn {
  rejection = "has half a surrogate pair"

  fn stand_in(self) -> Quoted<T> { json.encode_raw(@value) }

  fn from_stand_in(take raw: Quoted<T>) -> Exact<T>? {
    Exact { value: json.decode_strict<T>(raw.text()) catch _ { return none } }
  }
}

pub type Name = Exact<Text> where not it.value.is_empty(), "can't be empty"

// These are the first and last times that RFC 3339 can write in UTC. An offset or a long gap can
// reach beyond them.
pub const earliest = Moment.from_ms(time.min_millis)
pub const latest = Moment.from_ms(time.max_millis) + 999us

pub type Writable = Moment where earliest <= it <= latest, "has to be in the years 0000 to 9999"

// The JSON reader takes "NaN" and "Infinity" for floats.
pub type Finite = F64 where it.is_finite(), "has to be finite"

pub spec fn is_pose(pose: Pose, x: F64, y: F64, degrees: F64) -> Bool {
  identical(pose.x, x) and identical(pose.y, y) and angle.from_degrees(degrees) == pose.heading
}

pub fn to_pose(x: Finite, y: Finite, degrees: Finite) -> Pose {
  claim is_pose(result, x, y, degrees)

  Pose { x, y, heading: angle.from_degrees(degrees) else panic("any finite angle wraps") }
}
