// A slow, plain reading of the spec, which shares no code with the program. It looks at all of the
// lab's records for each sighting, and does its angles by trigonometry.
import random
import ./fake_lab { Measured, Records, Sampled, Seen, of_frame }

pub type Expected = position(x: F64, y: F64) | broken(frame: Text)

data Shift { parent: Text, x: F64, y: F64, radians: F64 }

// If several links are broken, this names the one that the program promises to: the first without a
// calibration, or else the first without motion.
pub fn expected(records: Records, seen: Seen, max_gap: Duration) -> Expected {
  var frame = copy seen.frame, x = seen.x, y = seen.y
  var first_without_motion: Text? = none
  while frame != "map" {
    shift = if frame is "camera" | "base" {
      parent = if frame == "camera" { "mast" } else { "map" }
      moved(of_frame(records.samples, frame), parent, seen.at, max_gap) else {
        if first_without_motion is none { first_without_motion = frame }
        frame = parent
        continue
      }
    } else {
      mounted(of_frame(records.mounts, frame), seen.at) else return :broken(frame)
    }

    (range, bearing) = (x.hypot(y), y.atan2(x) + shift.radians)
    x = shift.x + range * bearing.cos()
    y = shift.y + range * bearing.sin()
    frame = shift.parent
  }

  if first_without_motion is some(name) { :broken(name) } else { :position(x, y) }
}

fn mounted(history: [Measured], at: Moment) -> Shift? {
  in_force = history.filter(mount => {
    mount.valid_from <= at < (mount.valid_until else at + 1s)
      and not history.any(other => other != mount and mount.valid_from <= other.valid_from <= at)
  })

  mount = try in_force.first()
  Shift { parent: mount.parent, x: mount.x, y: mount.y, radians: mount.degrees.to_radians() }
}

fn moved(samples: [Sampled], parent: Str, at: Moment, max_gap: Duration) -> Shift? {
  (earlier, later) = (samples.filter(each => each.at <= at), samples.filter(each => each.at >= at))
  start = try earlier.max_by(each => each.at)
  end = try later.min_by(each => each.at)
  if samples.any(
    each => (each.at == start.at and each != start) or (each.at == end.at and each != end)
  ) {
    return none
  }

  swing = (end.degrees - start.degrees).to_radians()
  if end.at - start.at > max_gap or start.epoch != end.epoch or swing.cos() < -0.999999 {
    return none
  }

  share = if start == end {
    0.0
  } else {
    (at - start.at).float_seconds() / (end.at - start.at).float_seconds()
  }

  Shift {
    parent,
    x: start.x * (1.0 - share) + end.x * share,
    y: start.y * (1.0 - share) + end.y * share,
    radians: start.degrees.to_radians() + swing.sin().atan2(swing.cos()) * share,
  }
}

// Times and angles are on coarse grids, so that ties, exact limits and half turns are common.
pub fn random_records(seed: u64) -> Records {
  var rng = random.new(seed), records = Records {}
  for frame in ["camera", "base"] {
    var step = 0, epoch = 0
    while step < 100 {
      if rng.below(12) == 0 { epoch += 1 }
      (x, y, degrees) = random_pose(edit rng)
      records.samples.push((frame, Sampled { at: tick(step), x, y, degrees, epoch }))
      step += [0, 1, 2, 2, 3, 3, 4, 4, 5, 6, 12][rng.below(11)]
    }
  }

  for frame, parents in Map.of_pairs([("mast", ["base", "map"]), ("lidar", ["mast", "camera"])]) {
    for i in 0..4 {
      (x, y, degrees) = random_pose(edit rng)
      start = if i == 0 { 0 } else { rng.below(10) * 10 }
      valid_until: Moment? = if rng.below(4) == 0 { tick(start + 20) } else { none }
      parent = parents[rng.below(2)]
      mount = Measured {
        id: "{frame}{i}",
        parent,
        valid_from: tick(start),
        valid_until,
        x,
        y,
        degrees,
      }

      records.mounts.push((frame, mount))
    }
  }

  for i in 0..20 {
    (x, y, _) = random_pose(edit rng)
    frame = ["camera", "camera", "lidar", "mast", "base", "map", "sonar"][rng.below(7)]
    records.sightings.push(Seen { id: "s{i}", at: tick(rng.below(104) - 2), frame, x, y })
  }

  rng.shuffle(edit records.samples)
  rng.shuffle(edit records.mounts)
  records
}

fn tick(count: Int) -> Moment { Moment.from_ms(count * 100) }

fn random_pose(edit rng: random.Rng) -> (F64, F64, F64) {
  (rng.float() * 10.0 - 5.0, rng.float() * 10.0 - 5.0, F64(rng.below(72) * 15 - 540))
}

test "the random runs have plenty of both outcomes" {
  var placed = 0, rejected = 0
  for seed in 0..20 {
    records = random_records(u64(seed))
    for seen in records.sightings.filter(each => each.frame == "camera") {
      if expected(records, seen, 500ms) is :position(_, _) { placed += 1 } else { rejected += 1 }
    }
  }

  expect placed >= 20 and rejected >= 20
}
