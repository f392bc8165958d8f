// The server that has each run's sightings and sampled motion. API.md describes it.
import json { Json, RawJson }
import web
import ./motion { Sample, Track }
import ./pose { Point }
import ./service
import ./sightings { Entry, Key, Roll, Sighting }
import ./wire { Finite, Name, Time, Writable, WritableTime }

// One run's log.
pub data LogServer { api: web.Client, run: Text }

// `moving` has the parent of each frame that moves.
pub data Setup { robot: Text, moving: Map<Text, Text> }

data RigRecord is Json { robot: Name, moving: RawJson }
data IdRecord is Json { id: Name }
data SightingRecord is Json { at: WritableTime, frame: Name, x: Finite, y: Finite, label: Text? }
data SampleRecord is Json { at: Time, x: Finite, y: Finite, degrees: Finite, epoch: Epoch }

// A log may keep its epochs in 64 bits with a sign or without. The JSON reader has no number that
// holds both, so this reads the digits.
data Epoch { number: i128 }

Epoch is StandIn {
  rejection = "must be a whole number from -2^63 to 2^64 - 1, with no exponent"

  fn stand_in(self) -> RawJson {
    RawJson.read_json("{@number}") else panic("a number is JSON")
  }

  fn from_stand_in(take raw: RawJson) -> Epoch? {
    (whole, fraction) = raw.text().cut('.')
    number = i128.parse(whole) catch _ { return none }
    is_whole = (fraction else "").bytes.all(digit => digit == '0')
    if is_whole and Int.min_value() <= number <= u64.max_value() { Epoch { number } } else { none }
  }
}

pub fn LogServer.setup(self) -> Setup {
  // Both ends of every moving link have a name that a rejection can give.
  claim if succeeds {
    every frame, parent in result.moving { not frame.is_empty() and not parent.is_empty() }
  }

  record = service.get<RigRecord>(@api, "/rig?run={@run}")

  // An object's keys can't be Names, so it's the strict reader that keeps them exact.
  parents = json.decode_strict<Map<Text, RawJson>>(record.moving.text()) catch e {
    fail bad_moving("{e}")
  }

  var moving = Map<Text, Text>()
  for frame, raw in parents {
    if frame.is_empty() { fail bad_moving("a frame's name can't be empty") }

    parent = raw.decode<Name>() catch e { fail bad_moving("the parent of {json.quote(frame)} {e}") }
    moving[frame] = parent.value
  }

  Setup { robot: record.robot.value, moving }
}

fn bad_moving(problem: Str) -> service.Failure {
  service.Failure { why: "the rig can't be read: \"moving\": {problem}" }
}

pub fn LogServer.sightings(self) -> Roll {
  claim if succeeds {
    any service.get_list<RawJson>(_, _) returned records { identical(result, roll_of(records)) }
  }

  roll_of(service.get_list<RawJson>(@api, "/sightings?run={@run}"))
}

// Each record is read by itself, so that a bad one costs only its own sighting.
fn roll_of(records: [RawJson]) -> Roll {
  // No record is left out, and no entry is made up.
  claim every record in records { result.entries.has(read_sighting(record).0) }
  claim every key, entry in result.entries {
    any record in records {
      read_sighting(record).0 == key
        and (entry is :disputed or identical(read_sighting(record).1, entry))
    }
  }

  // An entry is disputed if its records differ, and only then.
  claim every record in records {
    (key, entry) = read_sighting(record)
    result.entries[key] is :disputed
      or result.entries[key] == entry
      or identical(result.entries[key], entry)
  }

  claim every key, entry in result.entries {
    if entry is :disputed {
      any first in records, second in records {
        read_sighting(first).0 == key
          and read_sighting(second).0 == key
          and read_sighting(first).1 != read_sighting(second).1
      }
    }
  }

  var roll = Roll()
  for record in records {
    (key, entry) = read_sighting(record)
    roll.add(key, entry)
  }

  roll
}

fn read_sighting(record: RawJson) -> (Key, Entry) {
  named = record.decode<IdRecord>() catch e { return (:record(record.text()), :unreadable("{e}")) }
  id = named.id.value
  seen = record.decode<SightingRecord>() catch e { return (:id(id), :unreadable("{e}")) }
  (at, point) = (seen.at.moment, Point { x: seen.x, y: seen.y })
  (:id(id), :seen(Sighting { at, frame: seen.frame.value, point, label: seen.label }))
}

// One bad sample fails the call. Skipping it would have its neighbours taken for the nearest.
pub fn LogServer.motion(self, frame: Str, start: Moment, end: Moment) -> Track {
  // The track has the server's samples, each with its own time and epoch, and no others.
  claim if succeeds {
    any service.get_list<SampleRecord>(_, _) returned records {
      result.samples.size == records.size
        and (every record in records {
          any sample in result.samples { record.gives(sample) }
        })
        and every sample in result.samples {
          any record in records { record.gives(sample) }
        }
    }
  }

  (from, to) = (nearest_writable(start), nearest_writable(end))
  records =
    service.get_list<SampleRecord>(@api, "/motion?run={@run}&frame={frame}&from={from}&to={to}")
  Track(records.map(record => Sample {
    at: record.at.moment,
    pose: wire.to_pose(record.x, record.y, record.degrees),
    epoch: record.epoch.number,
  }))
}

fn nearest_writable(at: Moment) -> Writable { min(max(at, wire.earliest), wire.latest) }

spec fn SampleRecord.gives(self, sample: Sample) -> Bool {
  sample.at == @at.moment
    and sample.epoch == @epoch.number
    and wire.is_pose(sample.pose, @x, @y, @degrees)
}
