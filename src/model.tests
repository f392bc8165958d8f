// A slow, plain reading of the spec, which shares no code with the program. It looks at all of the
// lab's records for each sighting, and does its angles by trigonometry.
import json { Json }
import random
import ./fake_lab { Measured, Records, Sampled, Seen, Timed, of_frame }

pub type Expected =
  | position(x: F64, y: F64, chain: List<Used>)
  | broken(Broken)
  | bad_record(reason: Text)

// A link of a placed sighting's chain.
pub data Used is Json {
  frame: Text,
  parent: Text,
  calibration: Text? = none,
  samples: (Moment, Moment)? = none,
  clock: Text? = none,
}

pub data Broken { frame: Text, parent: Text?, reason: Text }

// What the command line asks for. `own_gaps` has the frames with a limit of their own.
pub data Asked {
  max_gap: Duration = 500ms,
  own_gaps: Map<Text, Duration> = Map(),
  clocks: Bool = false,
  since: Moment? = none,
  until: Moment? = none,
}

pub fn Asked.command_line(self) -> Text {
  own = @own_gaps.map((frame, max_gap) => " --max-gap {frame}={max_gap}").join("")
  since = if @since is some(at) { " --since {at}" } else { "" }
  until = if @until is some(at) { " --until {at}" } else { "" }
  "r1{own} --max-gap {@max_gap}{since}{until}" + if @clocks { " --clocks" } else { "" }
}

data Shift { used: Used, x: F64, y: F64, radians: F64 }
data Refusal { reason: Text }

// One record for each sighting: the first with each id, and the first of each kind without one.
pub fn listed(records: Records) -> List<Seen> {
  var firsts = List<Seen>()
  for seen in records.sightings {
    if not firsts.any(first => first == seen or (first.id == seen.id and seen.id != "")) {
      firsts.push(seen)
    }
  }

  firsts
}

// It was seen before --since, or at or after --until.
pub fn is_left_out(records: Records, seen: Seen, asked: Asked) -> Bool {
  if expected(records, seen, asked) is :bad_record(_) { return false }

  at = seen.at - lead(sighting_clock(records, seen, asked) catch _ { return false })
  (asked.since is some(since) and at < since) or (asked.until is some(until) and at >= until)
}

// If several links are broken, this names the one that the program promises to: the sighting's own
// clock, then the first that breaks the chain itself, or else the first without motion.
pub fn expected(records: Records, seen: Seen, asked: Asked) -> Expected {
  if seen.id == "" { return :bad_record("unreadable_sighting") }
  if records.sightings.any(other => other.id == seen.id and other != seen) {
    return :bad_record("conflicting_sightings")
  }

  if seen.frame == "" { return :bad_record("unreadable_sighting") }

  own_clock = sighting_clock(records, seen, asked) catch refusal {
    return :broken(Broken { frame: seen.frame, parent: none, reason: refusal.reason })
  }

  at = seen.at - lead(own_clock)
  var frame = copy seen.frame, x = seen.x, y = seen.y
  var chain = List<Used>(), first_without_motion: Broken? = none
  while frame != "map" {
    shift = if records.moving.get(frame) is some(parent) {
      used = Used { frame, parent }
      max_gap = asked.own_gaps.get(frame) else asked.max_gap
      clock = if asked.clocks { of_frame(records.motion_clocks, frame) } else { [] }
      moved_by_clock(of_frame(records.samples, frame), clock, used, at, max_gap) catch refusal {
        if first_without_motion is none {
          first_without_motion = Broken { frame, parent: used.parent, reason: refusal.reason }
        }

        Shift { used, x: 0.0, y: 0.0, radians: 0.0 }
      }
    } else {
      mounted(of_frame(records.mounts, frame), frame, at) catch refusal {
        return :broken(Broken { frame, parent: none, reason: refusal.reason })
      }
    }

    chain.push(shift.used)
    if chain.any(used => used.frame == shift.used.parent) {
      return :broken(Broken { frame, parent: shift.used.parent, reason: "circular" })
    }

    (range, bearing) = (x.hypot(y), y.atan2(x) + shift.radians)
    x = shift.x + range * bearing.cos()
    y = shift.y + range * bearing.sin()
    frame = shift.used.parent
  }

  if first_without_motion is some(broken) { :broken(broken) } else { :position(x, y, chain) }
}

fn refuse(reason: Str) -> never { fail Refusal { reason } }

// The `seen` and `clock` of the sighting's line, if it has them.
pub fn correction(records: Records, seen: Seen, asked: Asked) -> (Moment, Text)? {
  if expected(records, seen, asked) is :bad_record(_) { return none }

  used = try (sighting_clock(records, seen, asked) catch _ { none })
  (seen.at - lead(used), used.id)
}

fn sighting_clock(records: Records, seen: Seen, asked: Asked) -> Timed? {
  if not asked.clocks or seen.frame == "map" { return none }
  in_force(of_frame(records.sighting_clocks, seen.frame), seen.at)
}

fn in_force(clock: [Timed], at: Moment) -> Timed? {
  if clock.is_empty() { return none }

  begun = clock.filter(each => each.valid_from <= at)
  newest = begun.filter(each => begun.all(other => other.valid_from <= each.valid_from))
  timed = newest.first() else refuse("no_clock")
  if newest.any(other => other != timed) { refuse("conflicting_clocks") }
  if at >= (timed.valid_until else at + 1s) { refuse("expired_clock") }
  timed
}

fn lead(timed: Timed?) -> Duration { (timed?.ahead_us else 0) * 1us }

// This moves the samples to the true time, where the program moves the instant to theirs.
fn moved_by_clock(
  samples: [Sampled],
  clock: [Timed],
  link: Used,
  at: Moment,
  max_gap: Duration,
) -> Shift {
  timed = in_force(clock, at) else return moved(samples, link, at, max_gap)
  ahead = lead(timed)
  shift = moved(samples.map(each => Sampled { ..each, at: each.at - ahead }), link, at, max_gap)
  (start, end) = shift.used.samples else panic("a moving link has samples")
  if start < timed.valid_from
      or end >= (timed.valid_until else end + 1s)
      or clock.any(other => timed.valid_from < other.valid_from <= end) {
    refuse("clock_change")
  }

  Shift { ..shift, used: Used { ..link, samples: (start + ahead, end + ahead), clock: timed.id } }
}

fn mounted(history: [Measured], frame: Str, at: Moment) -> Shift {
  begun = history.filter(mount => mount.valid_from <= at)
  newest = begun.filter(mount => begun.all(other => other.valid_from <= mount.valid_from))
  mount = newest.first() else refuse("no_calibration")
  if newest.any(other => other != mount) { refuse("conflicting_calibrations") }
  if at >= (mount.valid_until else at + 1s) { refuse("expired_calibration") }

  used = Used { frame, parent: mount.parent, calibration: mount.id }
  Shift { used, x: mount.x, y: mount.y, radians: mount.degrees.to_radians() }
}

fn moved(samples: [Sampled], link: Used, at: Moment, max_gap: Duration) -> Shift {
  earlier = samples.filter(each => at - max_gap <= each.at <= at)
  later = samples.filter(each => at <= each.at <= at + max_gap)
  start = earlier.max_by(each => each.at) else refuse("gap")
  end = later.min_by(each => each.at) else refuse("gap")
  if samples.any(
    each => (each.at == start.at and each != start) or (each.at == end.at and each != end)
  ) {
    refuse("conflicting_samples")
  }

  swing = (end.degrees - start.degrees).to_radians()
  if start.epoch != end.epoch { refuse("reset") }
  if end.at - start.at > max_gap { refuse("gap") }
  if swing.cos() < -0.999999 { refuse("half_turn") }

  share = if start == end {
    0.0
  } else {
    (at - start.at).float_seconds() / (end.at - start.at).float_seconds()
  }

  Shift {
    used: Used { ..link, samples: (start.at, end.at) },
    x: start.x * (1.0 - share) + end.x * share,
    y: start.y * (1.0 - share) + end.y * share,
    radians: start.degrees.to_radians() + swing.sin().atan2(swing.cos()) * share,
  }
}

// Times and angles are on coarse grids, so that ties, exact limits and half turns are common.
pub fn random_records(seed: u64) -> Records {
  var rng = random.new(seed), records = Records {}
  for frame in ["camera", "base"] {
    var step = 0, epoch = rng.below(5) - 2
    while step < 100 {
      if rng.below(12) == 0 { epoch = (epoch + 3 + rng.below(4)) % 5 - 2 }
      (x, y, degrees) = random_pose(edit rng)
      records.samples.push((frame, Sampled { at: tick(step), x, y, degrees, epoch }))
      step += [0, 1, 2, 2, 3, 3, 4, 4, 5, 6, 12][rng.below(11)]
    }
  }

  // Nothing is sighted from the plate, so it's only found as a parent. Some choices make a circle.
  choices = Map.of_pairs([
    ("mast", ["base", "base", "map", "plate"]),
    ("lidar", ["mast", "camera", "camera", "plate"]),
    ("plate", ["base", "map", "lidar", "plate"]),
  ])

  for frame, parents in choices {
    for i in 0..4 {
      (x, y, degrees) = random_pose(edit rng)
      start = if i == 0 { 0 } else { rng.below(10) * 10 }
      valid_until: Moment? = if rng.below(4) == 0 { tick(start + 20) } else { none }
      parent = parents[rng.below(4)]
      mount = Measured {
        id: "{frame}{i}",
        parent,
        valid_from: tick(start),
        valid_until,
        x,
        y,
        degrees,
      }

      records.mounts.push((frame, mount))
    }
  }

  for i in 0..20 {
    (x, y, _) = random_pose(edit rng)
    frame = ["camera", "camera", "lidar", "mast", "base", "map", "sonar"][rng.below(7)]
    seen = Seen { id: "s{i}", at: tick(rng.below(104) - 2), frame, x, y }
    records.sightings.push(seen)

    // Now and then a record is repeated or contradicted, or there's one that can't be read.
    match rng.below(24) {
      0 => records.sightings.push(seen)
      1 => records.sightings.push(Seen { ..seen, x: x + 1.0 })
      2 => records.sightings.push(Seen { ..seen, id: "" })
      3 => records.sightings.push(Seen { ..seen, id: "t{i}", frame: "" })
      else => {}
    }
  }

  rng.shuffle(edit records.sightings)
  rng.shuffle(edit records.samples)
  rng.shuffle(edit records.mounts)

  // Every frame has both clocks, even where nothing should ask for one.
  for frame in ["camera", "base", "mast", "lidar", "map"] {
    records.sighting_clocks.append(random_clock(edit rng, frame, "s"))
    records.motion_clocks.append(random_clock(edit rng, frame, "m"))
  }

  records
}

fn random_clock(edit rng: random.Rng, frame: Str, kind: Str) -> List<(Text, Timed)> {
  var listed = List<(Text, Timed)>()
  for i in 0..rng.below(5) {
    start = if i == 0 and rng.below(4) != 0 { -10 } else { rng.below(20) * 5 }
    valid_until: Moment? = if rng.below(5) == 0 { tick(start + 20) } else { none }
    ahead_us = (rng.below(21) - 10) * 50_000
    timed = Timed { id: "{frame}-{kind}{i}", valid_from: tick(start), valid_until, ahead_us }
    for _ in 0..=rng.below(2) { listed.push((frame, timed)) }
  }

  rng.shuffle(edit listed)
  listed
}

fn tick(count: Int) -> Moment { Moment.from_ms(count * 100) }

fn random_pose(edit rng: random.Rng) -> (F64, F64, F64) {
  (rng.float() * 10.0 - 5.0, rng.float() * 10.0 - 5.0, F64(rng.below(72) * 15 - 540))
}

test "the random runs have plenty of both outcomes" {
  var placed = 0, rejected = 0
  for seed in 0..20 {
    records = random_records(u64(seed))
    for seen in records.sightings.filter(each => each.frame == "camera") {
      if expected(records, seen, Asked {}) is :position(_, _, _) {
        placed += 1
      } else {
        rejected += 1
      }
    }
  }

  expect placed >= 20 and rejected >= 20
}

test "the random runs have every reason that their records can give" {
  var reasons = Set<Text>()
  for seed in 0..20 {
    records = random_records(u64(seed))
    for seen in records.sightings {
      match expected(records, seen, Asked {}) {
        :position(_, _, _) => {}
        :broken(broken) => reasons.add(broken.reason)
        :bad_record(reason) => reasons.add(reason)
      }
    }
  }

  // That leaves out `overflow`, and the two for a server that fails.
  expect reasons.size == 10
}

test "with clocks, the random runs have every fault of both kinds, and placings that use both" {
  var faults = Set<(Text, Bool)>(), doubly_corrected = 0
  asked = Asked { clocks: true }
  for seed in 0..40 {
    records = random_records(u64(seed))
    for seen in records.sightings {
      match expected(records, seen, asked) {
        :position(_, _, chain) => if correction(records, seen, asked) is not none
            and chain.any(used => used.clock is not none) {
          doubly_corrected += 1
        }
        :broken(broken) => if broken.reason.contains("clock") {
          faults.add((broken.reason, broken.parent is none))
        }
        :bad_record(_) => {}
      }
    }
  }

  // Three for each kind of clock, and `clock_change`.
  expect faults.size == 7 and doubly_corrected >= 20
}
