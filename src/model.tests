// A slow, plain reading of the spec, which shares no code with the program. It looks at all of the
// lab's records for each sighting, and does its angles by trigonometry.
import json { Json }
import random
import ./fake_lab { Measured, Records, Sampled, Seen, of_frame }

pub type Expected =
  | position(x: F64, y: F64, chain: List<Used>)
  | broken(Broken)
  | bad_record(reason: Text)

// A link of a placed sighting's chain.
pub data Used is Json {
  frame: Text,
  parent: Text,
  calibration: Text? = none,
  samples: (Moment, Moment)? = none,
  clock: Text? = none,
}

pub data Broken { frame: Text, parent: Text?, reason: Text }

// What the command line asks for. `own_gaps` has the frames with a limit of their own.
pub data Asked { max_gap: Duration = 500ms, own_gaps: Map<Text, Duration> = Map() }

pub fn Asked.command_line(self) -> Text {
  own = @own_gaps.map((frame, max_gap) => " --max-gap {frame}={max_gap}").join("")
  "r1{own} --max-gap {@max_gap}"
}

data Shift { used: Used, x: F64, y: F64, radians: F64 }
data Refusal { reason: Text }

// The records that get a line: the first with each id, and the first of each kind without one.
pub fn listed(records: Records) -> List<Seen> {
  var firsts = List<Seen>()
  for seen in records.sightings {
    if not firsts.any(first => first == seen or (first.id == seen.id and seen.id != "")) {
      firsts.push(seen)
    }
  }

  firsts
}

// If several links are broken, this names the one that the program promises to: the first that
// breaks the chain itself, or else the first without motion.
pub fn expected(records: Records, seen: Seen, asked: Asked) -> Expected {
  if seen.id == "" { return :bad_record("unreadable_sighting") }
  if records.sightings.any(other => other.id == seen.id and other != seen) {
    return :bad_record("conflicting_sightings")
  }

  if seen.frame == "" { return :bad_record("unreadable_sighting") }

  var frame = copy seen.frame, x = seen.x, y = seen.y
  var chain = List<Used>(), first_without_motion: Broken? = none
  while frame != "map" {
    shift = if records.moving.get(frame) is some(parent) {
      used = Used { frame, parent }
      max_gap = asked.own_gaps.get(frame) else asked.max_gap
      moved(of_frame(records.samples, frame), used, seen.at, max_gap) catch refusal {
        if first_without_motion is none {
          first_without_motion = Broken { frame, parent: used.parent, reason: refusal.reason }
        }

        Shift { used, x: 0.0, y: 0.0, radians: 0.0 }
      }
    } else {
      mounted(of_frame(records.mounts, frame), frame, seen.at) catch refusal {
        return :broken(Broken { frame, parent: none, reason: refusal.reason })
      }
    }

    chain.push(shift.used)
    if chain.any(used => used.frame == shift.used.parent) {
      return :broken(Broken { frame, parent: shift.used.parent, reason: "circular" })
    }

    (range, bearing) = (x.hypot(y), y.atan2(x) + shift.radians)
    x = shift.x + range * bearing.cos()
    y = shift.y + range * bearing.sin()
    frame = shift.used.parent
  }

  if first_without_motion is some(broken) { :broken(broken) } else { :position(x, y, chain) }
}

fn refuse(reason: Str) -> never { fail Refusal { reason } }

fn mounted(history: [Measured], frame: Str, at: Moment) -> Shift {
  begun = history.filter(mount => mount.valid_from <= at)
  newest = begun.filter(mount => begun.all(other => other.valid_from <= mount.valid_from))
  mount = newest.first() else refuse("no_calibration")
  if newest.any(other => other != mount) { refuse("conflicting_calibrations") }
  if at >= (mount.valid_until else at + 1s) { refuse("expired_calibration") }

  used = Used { frame, parent: mount.parent, calibration: mount.id }
  Shift { used, x: mount.x, y: mount.y, radians: mount.degrees.to_radians() }
}

fn moved(samples: [Sampled], link: Used, at: Moment, max_gap: Duration) -> Shift {
  earlier = samples.filter(each => at - max_gap <= each.at <= at)
  later = samples.filter(each => at <= each.at <= at + max_gap)
  start = earlier.max_by(each => each.at) else refuse("gap")
  end = later.min_by(each => each.at) else refuse("gap")
  if samples.any(
    each => (each.at == start.at and each != start) or (each.at == end.at and each != end)
  ) {
    refuse("conflicting_samples")
  }

  swing = (end.degrees - start.degrees).to_radians()
  if start.epoch != end.epoch { refuse("reset") }
  if end.at - start.at > max_gap { refuse("gap") }
  if swing.cos() < -0.999999 { refuse("half_turn") }

  share = if start == end {
    0.0
  } else {
    (at - start.at).float_seconds() / (end.at - start.at).float_seconds()
  }

  Shift {
    used: Used { ..link, samples: (start.at, end.at) },
    x: start.x * (1.0 - share) + end.x * share,
    y: start.y * (1.0 - share) + end.y * share,
    radians: start.degrees.to_radians() + swing.sin().atan2(swing.cos()) * share,
  }
}

// Times and angles are on coarse grids, so that ties, exact limits and half turns are common.
pub fn random_records(seed: u64) -> Records {
  var rng = random.new(seed), records = Records {}
  for frame in ["camera", "base"] {
    var step = 0, epoch = rng.below(5) - 2
    while step < 100 {
      if rng.below(12) == 0 { epoch = (epoch + 3 + rng.below(4)) % 5 - 2 }
      (x, y, degrees) = random_pose(edit rng)
      records.samples.push((frame, Sampled { at: tick(step), x, y, degrees, epoch }))
      step += [0, 1, 2, 2, 3, 3, 4, 4, 5, 6, 12][rng.below(11)]
    }
  }

  // Nothing is sighted from the plate, so it's only found as a parent. Some choices make a circle.
  choices = Map.of_pairs([
    ("mast", ["base", "base", "map", "plate"]),
    ("lidar", ["mast", "camera", "camera", "plate"]),
    ("plate", ["base", "map", "lidar", "plate"]),
  ])

  for frame, parents in choices {
    for i in 0..4 {
      (x, y, degrees) = random_pose(edit rng)
      start = if i == 0 { 0 } else { rng.below(10) * 10 }
      valid_until: Moment? = if rng.below(4) == 0 { tick(start + 20) } else { none }
      parent = parents[rng.below(4)]
      mount = Measured {
        id: "{frame}{i}",
        parent,
        valid_from: tick(start),
        valid_until,
        x,
        y,
        degrees,
      }

      records.mounts.push((frame, mount))
    }
  }

  for i in 0..20 {
    (x, y, _) = random_pose(edit rng)
    frame = ["camera", "camera", "lidar", "mast", "base", "map", "sonar"][rng.below(7)]
    seen = Seen { id: "s{i}", at: tick(rng.below(104) - 2), frame, x, y }
    records.sightings.push(seen)

    // Now and then a record is repeated or contradicted, or there's one that can't be read.
    match rng.below(24) {
      0 => records.sightings.push(seen)
      1 => records.sightings.push(Seen { ..seen, x: x + 1.0 })
      2 => records.sightings.push(Seen { ..seen, id: "" })
      3 => records.sightings.push(Seen { ..seen, id: "t{i}", frame: "" })
      else => {}
    }
  }

  rng.shuffle(edit records.sightings)
  rng.shuffle(edit records.samples)
  rng.shuffle(edit records.mounts)
  records
}

fn tick(count: Int) -> Moment { Moment.from_ms(count * 100) }

fn random_pose(edit rng: random.Rng) -> (F64, F64, F64) {
  (rng.float() * 10.0 - 5.0, rng.float() * 10.0 - 5.0, F64(rng.below(72) * 15 - 540))
}

test "the random runs have plenty of both outcomes" {
  var placed = 0, rejected = 0
  for seed in 0..20 {
    records = random_records(u64(seed))
    for seen in records.sightings.filter(each => each.frame == "camera") {
      if expected(records, seen, Asked {}) is :position(_, _, _) {
        placed += 1
      } else {
        rejected += 1
      }
    }
  }

  expect placed >= 20 and rejected >= 20
}

test "the random runs have every reason that their records can give" {
  var reasons = Set<Text>()
  for seed in 0..20 {
    records = random_records(u64(seed))
    for seen in records.sightings {
      match expected(records, seen, Asked {}) {
        :position(_, _, _) => {}
        :broken(broken) => reasons.add(broken.reason)
        :bad_record(reason) => reasons.add(reason)
      }
    }
  }

  // That leaves out `overflow`, and the two for a server that fails.
  expect reasons.size == 10
}
