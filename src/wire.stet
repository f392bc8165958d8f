// Values that both servers send. A Time may also come from the command line.
import format { Reader }
import json { Json, RawJson }
import time
import ./angle
import ./pose { Pose }

// The JSON reader turns half a surrogate pair into U+FFFD, which suits a label, but would make two
// names into one. So any text that's compared, or sent back to a server, is read as an Exact.
// T is a Text, or an optional one.
pub data Exact<T> { value: T }

// A stand-in has only one `rejection`, so the wrong type is refused here, with its own message.
pub type Quoted<T: Json + Owned> = RawJson
  where json.try_decode<T>(it.text()) is not none, "must be a string"

pub Exact<T: Json + Owned> is StandIn {
  rejection = "has half a surrogate pair"

  fn stand_in(self) -> Quoted<T> { json.encode_raw(@value) }

  fn from_stand_in(take raw: Quoted<T>) -> Exact<T>? {
    Exact { value: json.decode_strict<T>(raw.text()) catch _ { return none } }
  }
}

pub type Name = Exact<Text> where not it.value.is_empty(), "can't be empty"

// The library reads a time in a leap second as one in the next second. So any time from outside is
// read as a Time, which refuses those.
pub data Time { moment: Moment }

pub Time is Shown {
  fn text(self) -> Text { "{@moment}" }
}

pub Time is FromText {
  misfit = "has to be a time, such as 2027-06-04T08:00:00Z, and can't be in a leap second"

  fn read(text: Str) -> Time? {
    if is_leap_second(text) { none } else { Time { moment: try time.parse_moment(text) } }
  }
}

// A Moment is read first, so that whatever isn't a time at all is told so.
pub Time is Json {
  fn put_to(self, edit out: json.Out, _: format.Levels) { out.put_text("{self}") }

  fn get_from<I: Reader of json.In>(edit input: I, _: format.Levels) -> Time? {
    input.own(reader => {
      var again = copy reader
      moment = try json.get<Moment>(edit reader)
      is_leap = is_leap_second(try json.get<Text>(edit again))
      reader.read_or_unfit(
        if is_leap { none } else { Time { moment } },
        "can't be in a leap second",
      )
    })
  }
}

// In every form of time that can be read, the seconds follow the second colon.
fn is_leap_second(text: Str) -> Bool {
  text.split(':').get(2) is some(seconds) and seconds.starts_with("60")
}

// These are the first and last times that RFC 3339 can write in UTC. An offset or a long gap can
// reach beyond them.
pub const earliest = Moment.from_ms(time.min_millis)
pub const latest = Moment.from_ms(time.max_millis) + 999us

pub type Writable = Moment where earliest <= it <= latest

pub type WritableTime = Time
  where earliest <= it.moment <= latest, "has to be in the years 0000 to 9999"

// The JSON reader takes "NaN" and "Infinity" for floats.
pub type Finite = F64 where it.is_finite(), "has to be finite"

pub spec fn is_pose(pose: Pose, x: F64, y: F64, degrees: F64) -> Bool {
  identical(pose.x, x) and identical(pose.y, y) and angle.from_degrees(degrees) == pose.heading
}

pub fn to_pose(x: Finite, y: Finite, degrees: Finite) -> Pose {
  claim is_pose(result, x, y, degrees)

  Pose { x, y, heading: angle.from_degrees(degrees) else panic("any finite angle wraps") }
}
