// Carries each sighting along its chain to the map.
import ./chain { Link, Rig }
import ./clocks { Clocks }
import ./fault { BrokenLink }
import ./pose { Point, Pose }
import ./recording { Recording, TimedReading }
import ./sightings { Entry, Key, Roll, Sighting }
import ./timing { Correction, Observation }

// A link, and where its frame was at the instant.
pub data Step { link: Link, pose: Pose, source: Source }

// `measurement_id` is that of any measurement of the motion clock that the samples were found by.
pub type Source =
  | calibration(id: Text)
  | samples(before: Moment, after: Moment, measurement_id: Text?)

pub data Placement { point: Point, steps: List<Step> }

pub type Outcome =
  | placed(Sighting, Placement)
  | rejected(Sighting, BrokenLink)
  | unreadable(why: Text)
  | disputed

// The outcome has the sighting as the log stamped it.
pub data Verdict { key: Key, outcome: Outcome, correction: Correction? = none }

// All that placing the sighting can need was asked for, whatever the servers answered.
spec fn is_ready(sighting: Sighting, clocks: Clocks, rig: Rig, recording: Recording) -> Bool {
  timing.clock_was_fetched(sighting, clocks) and every correction: Correction? {
    if timing.is_true(correction, sighting, clocks) {
      chain_was_fetched(timing.corrected(sighting, correction), rig, recording)
    }
  }
}

// `clocks` are those that stamp sightings.
pub fn place_all(roll: Roll, clocks: Clocks, rig: Rig, recording: Recording) -> List<Verdict> {
  proved require every _, entry in roll.entries {
    if entry is :seen(sighting) { is_ready(sighting, clocks, rig, recording) }
  }

  claim never panics

  // Every sighting appears once.
  claim result.map(verdict => verdict.key) == roll.entries.keys()
  claim every verdict in result {
    is_right(verdict, roll.entries[verdict.key], clocks, rig, recording)
  }

  roll.entries.map((key, entry) => judge(key, entry, clocks, rig, recording))
}

fn judge(key: Key, entry: Entry, clocks: Clocks, rig: Rig, recording: Recording) -> Verdict {
  proved require if entry is :seen(sighting) { is_ready(sighting, clocks, rig, recording) }
  claim result.key == key and is_right(result, entry, clocks, rig, recording)

  match entry {
    :unreadable(why) => Verdict { key, outcome: :unreadable(why) }
    :disputed => Verdict { key, outcome: :disputed }
    :seen(sighting) => {
      correction = timing.correction(sighting, clocks) catch fault {
        broken = BrokenLink { frame: sighting.frame, parent: none, fault }
        return Verdict { key, outcome: :rejected(sighting, broken) }
      }

      placement = place(timing.corrected(sighting, correction), rig, recording) catch broken {
        return Verdict { key, outcome: :rejected(sighting, broken), correction }
      }

      Verdict { key, outcome: :placed(sighting, placement), correction }
    }
  }
}

pub spec fn is_right(
  verdict: Verdict,
  entry: Entry,
  clocks: Clocks,
  rig: Rig,
  recording: Recording,
) -> Bool {
  match verdict.outcome {
    :placed(sighting, placement) => identical(entry, :seen(sighting))
      and timing.is_true(verdict.correction, sighting, clocks)
      and is_sound(placement, timing.corrected(sighting, verdict.correction), rig, recording)
    :rejected(sighting, broken) => identical(entry, :seen(sighting))
      and if timing.is_true(verdict.correction, sighting, clocks) {
        observation = timing.corrected(sighting, verdict.correction)
        is_broken(broken, observation, rig, recording)
          and (broken.fault is :overflow or not has_good_chain(observation, rig, recording))
      } else {
        verdict.correction is none
          and broken.frame == sighting.frame
          and broken.parent is none
          and timing.has_fault(sighting, clocks, broken.fault)
          and every correction: Correction? { not timing.is_true(correction, sighting, clocks) }
      }
    :unreadable(why) => entry == :unreadable(why) and verdict.correction is none
    :disputed => entry is :disputed and verdict.correction is none
  }
}

// The sighting has a whole chain, and the frame is one of its moving links.
pub spec fn needs_motion(observation: Observation, rig: Rig, frame: Str) -> Bool {
  any links: List<Link> {
    rig.is_path(links, observation.frame, chain.map_frame, observation.seen)
      and any link in links { link.mount is none and link.frame == frame }
  }
}

// The true instants at which each moving frame's pose is needed.
pub fn instants_needed(observations: [Observation], rig: Rig) -> Map<Text, List<Moment>> {
  proved require rig.is_closed()
    and every observation in observations { rig.knows(observation.frame) }
  claim every observation in observations {
    every frame: Text {
      if needs_motion(observation, rig, frame) { lists(result, frame, observation.seen) }
    }
  }

  var instants = Map<Text, List<Moment>>()
  for i, observation in observations {
    invariant every done in observations[..i] {
      every frame: Text {
        if needs_motion(done, rig, frame) { lists(instants, frame, done.seen) }
      }
    }

    // `place` reports a broken chain, and reads no motion for it.
    links = rig.chain(observation.frame, observation.seen) catch _ { continue }
    spec earlier = instants
    for j, link in links {
      invariant every frame: Text, at: Moment {
        if lists(earlier, frame, at) { lists(instants, frame, at) }
      }

      invariant every done in links[..j] {
        done.mount is not none or lists(instants, done.frame, observation.seen)
      }

      if link.mount is none {
        instants.get_or_insert(link.frame, []).push(observation.seen)
      }
    }
  }

  instants
}

pub spec fn lists(instants: Map<Text, List<Moment>>, frame: Str, at: Moment) -> Bool {
  instants.get(frame) is some(times) and times.has(at)
}

// Its chain's calibrations and motion were asked for.
pub spec fn chain_was_fetched(observation: Observation, rig: Rig, recording: Recording) -> Bool {
  rig.is_closed() and rig.knows(observation.frame) and every frame: Text {
    if needs_motion(observation, rig, frame) { recording.covers(frame, observation.seen) }
  }
}

// The steps lead from the sighting's frame to the map, by the links, calibrations and motion of its
// own instant.
spec fn is_good_chain(
  steps: [Step],
  observation: Observation,
  rig: Rig,
  recording: Recording,
) -> Bool {
  rig.is_path(steps.map(step => step.link), observation.frame, chain.map_frame, observation.seen)
    and every step in steps { has_true_pose(step, observation.seen, recording) }
}

spec fn has_good_chain(observation: Observation, rig: Rig, recording: Recording) -> Bool {
  any steps: List<Step> { is_good_chain(steps, observation, rig, recording) }
}

// The point went through every step of a good chain.
spec fn is_sound(
  placement: Placement,
  observation: Observation,
  rig: Rig,
  recording: Recording,
) -> Bool {
  is_good_chain(placement.steps, observation, rig, recording)
    and identical(placement.point, carried(observation.point, placement.steps))
}

// The link is on the sighting's own chain, and the fault is true of it at the sighting's instant.
spec fn is_broken(
  broken: BrokenLink,
  observation: Observation,
  rig: Rig,
  recording: Recording,
) -> Bool {
  rig.breaks_at(observation.frame, observation.seen, broken)
    or (needs_motion(observation, rig, broken.frame)
      and broken.parent == rig.moving.get(broken.frame)
      and recording.has_fault(broken.frame, observation.seen, broken.fault))
    or any steps: List<Step> {
      is_good_chain(steps, observation, rig, recording)
        and overflows_at(broken, observation.point, steps)
    }
}

spec fn overflows_at(broken: BrokenLink, start: Point, steps: [Step]) -> Bool {
  broken.fault is :overflow and any i, step in steps {
    broken.frame == step.link.frame
      and broken.parent == step.link.parent
      and not carried(start, steps[..i + 1]).is_finite()
      and (i == 0 or carried(start, steps[..i]).is_finite())
  }
}

spec fn has_true_pose(step: Step, at: Moment, recording: Recording) -> Bool {
  if step.link.mount is some(mount) {
    return identical(step.pose, mount.value.pose) and step.source == :calibration(mount.id)
  }

  if not recording.covers(step.link.frame, at) { return false }

  TimedReading { reading, measurement_id } = recording.read(step.link.frame, at) catch _ {
    return false
  }

  identical(step.pose, reading.pose)
    and step.source == :samples(reading.before, reading.after, measurement_id)
}

spec fn carried(start: Point, steps: [Step]) -> Point {
  last = steps.last() else return start
  last.pose.to_parent(carried(start, steps[..steps.size - 1]))
}

fn place(observation: Observation, rig: Rig, recording: Recording) -> Placement {
  proved require chain_was_fetched(observation, rig, recording)
  claim if succeeds { is_sound(result, observation, rig, recording) }
  claim if fails broken { is_broken(broken, observation, rig, recording) }
  claim if has_good_chain(observation, rig, recording) {
    succeeds or fails BrokenLink { fault: :overflow, .. }
  }

  links = rig.chain(observation.frame, observation.seen)
  steps = links.map(link => resolve(link, observation.seen, recording))
  Placement { point: carry(observation.point, steps), steps }
}

fn resolve(link: Link, at: Moment, recording: Recording) -> Step {
  proved require link.mount is not none or recording.covers(link.frame, at)
  claim if succeeds {
    identical(result.link, link) and has_true_pose(result, at, recording)
  }

  claim if fails broken {
    link.mount is none
      and broken.frame == link.frame
      and broken.parent == link.parent
      and recording.has_fault(link.frame, at, broken.fault)
      and recording.read(link.frame, at) fails _
  }

  if link.mount is some(mount) {
    return Step { link, pose: mount.value.pose, source: :calibration(mount.id) }
  }

  TimedReading { reading, measurement_id } = recording.read(link.frame, at) catch fault {
    fail BrokenLink { frame: link.frame, parent: link.parent, fault }
  }

  Step { link, pose: reading.pose, source: :samples(reading.before, reading.after, measurement_id) }
}

fn carry(start: Point, steps: [Step]) -> Point {
  claim if succeeds { identical(result, carried(start, steps)) }
  claim if succeeds and start.is_finite() { result.is_finite() }
  claim if fails broken { overflows_at(broken, start, steps) }

  var point = start
  for i, step in steps {
    invariant identical(point, carried(start, steps[..i]))
    invariant i == 0 or point.is_finite()

    point = step.pose.to_parent(point)
    if not point.is_finite() {
      fail BrokenLink { frame: step.link.frame, parent: step.link.parent, fault: :overflow }
    }
  }

  point
}
