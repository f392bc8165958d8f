// Where a moving frame was at an instant, from the samples around it.
import ./angle
import ./fault { Fault }
import ./pose { Pose }

// The longest time between two samples to interpolate across.
pub type MaxGap = Duration where it > 0s, "has to be more than 0s"

// `epoch` changes whenever the frame's position is reset.
pub data Sample { at: Moment, pose: Pose, epoch: i128 }

// A pose, and the times of the samples that it came from. They're equal if it needed only one.
pub data Reading { pose: Pose, before: Moment, after: Moment }

pub type Track { pub readonly samples: List<Sample> }
  claim every i in 0..@samples.size, j in i..@samples.size { @samples[i].at <= @samples[j].at }

// The samples may come in any order, and more than once.
pub fn Track.new(take samples: List<Sample>) -> Track {
  claim is_permutation(result.samples, old samples)

  samples.sort_by(sample => sample.at)
  Track { samples }
}

// Nothing was sampled between these two, and the instant lies strictly between them.
pub spec fn Track.are_around(self, before: Sample, after: Sample, at: Moment) -> Bool {
  before.at < at < after.at and every other in @samples { not (before.at < other.at < after.at) }
}

spec fn Track.is_undisputed(self, sample: Sample) -> Bool {
  every other in @samples {
    if other.at == sample.at { other == sample }
  }
}

// What the fault says is true of the samples at or around that instant.
pub spec fn Track.has_fault(self, at: Moment, max_gap: Duration, fault: Fault) -> Bool {
  is_unsampled = every sample in @samples { sample.at != at }
  match fault {
    :gap(_, _) => is_unsampled and every start in @samples, end in @samples {
      if start.at < at < end.at { end.at - start.at > max_gap }
    }
    :reset(before, after) => any start in @samples, end in @samples {
      @are_around(start, end, at)
        and start.at == before
        and end.at == after
        and start.epoch != end.epoch
    }
    :half_turn(before, after) => any start in @samples, end in @samples {
      @are_around(start, end, at)
        and start.at == before
        and end.at == after
        and angle.distance(start.pose.heading, end.pose.heading) == angle.half_turn
    }
    :conflicting_samples(time) => any sample in @samples {
      sample.at == time
        and not @is_undisputed(sample)
        and every other in @samples { not (time < other.at <= at or at <= other.at < time) }
    }
    else => false
  }
}

pub fn Track.read(self, at: Moment, max_gap: MaxGap) -> Reading {
  // A reading comes from a sample at that instant, or from the two around it.
  claim if succeeds {
    (any exact in @samples {
      exact.at == at
        and result.before == at
        and result.after == at
        and identical(result.pose, exact.pose)
    })
      or any start in @samples, end in @samples {
        @are_around(start, end, at)
          and result.before == start.at
          and result.after == end.at
          and identical(pose_between(start, end, at), some(result.pose))
      }
  }

  // No long gap or reset is ever bridged, whichever samples were picked.
  claim every start in @samples, end in @samples {
    if @are_around(start, end, at) and (end.at - start.at > max_gap or start.epoch != end.epoch) {
      fails
    }
  }

  // No sample is used if the log has a different one for the same time.
  claim every sample in @samples {
    if sample.at == at and not @is_undisputed(sample) { fails }
  }

  claim every start in @samples, end in @samples {
    if @are_around(start, end, at) and not (@is_undisputed(start) and @is_undisputed(end)) { fails }
  }

  // Good samples are never refused.
  claim every start in @samples, end in @samples {
    if @are_around(start, end, at)
        and end.at - start.at <= max_gap
        and start.epoch == end.epoch
        and angle.distance(start.pose.heading, end.pose.heading) != angle.half_turn
        and @is_undisputed(start)
        and @is_undisputed(end) {
      succeeds
    }
  }

  claim if any exact in @samples { exact.at == at and @is_undisputed(exact) } { succeeds }
  claim if fails fault { @has_fault(at, max_gap, fault) }

  later = @samples.partition_point(sample => sample.at <= at)
  before = @near(later - 1, at, max_gap)
  after = @near(later, at, max_gap)

  if before is some(exact) and exact.at == at {
    @check_undisputed(exact)
    return Reading { pose: exact.pose, before: at, after: at }
  }

  (some(start), some(end)) = (before, after) else fail Fault.gap(before?.at, after?.at)
  @check_undisputed(start)
  @check_undisputed(end)
  Reading { pose: interpolate(start, end, at, max_gap), before: start.at, after: end.at }
}

// Samples further off than `max_gap` are only here if another sighting needed them. Ignoring them
// keeps each sighting's explanation independent of the others.
fn Track.near(self, index: Int, at: Moment, max_gap: Duration) -> Sample? {
  sample = try @samples.get(index)
  if (sample.at - at).abs() <= max_gap { sample } else { none }
}

// Two different samples for one instant, as a reset may log, leave no way to know which applies.
fn Track.check_undisputed(self, sample: Sample) {
  claim succeeds == @is_undisputed(sample)
  claim if fails fault { fault == :conflicting_samples(sample.at) }

  first = @samples.partition_point(other => other.at < sample.at)
  end = @samples.partition_point(other => other.at <= sample.at)
  if @samples[first..end].any(other => other != sample) {
    fail Fault.conflicting_samples(sample.at)
  }
}

fn interpolate(start: Sample, end: Sample, at: Moment, max_gap: Duration) -> Pose {
  require start.at < at < end.at

  if start.epoch != end.epoch { fail Fault.reset(start.at, end.at) }
  if end.at - start.at > max_gap { fail Fault.gap(start.at, end.at) }

  pose_between(start, end, at) else fail Fault.half_turn(start.at, end.at)
}

fn pose_between(start: Sample, end: Sample, at: Moment) -> Pose? {
  require start.at < at < end.at

  // It has turned toward the later sample, by the short way.
  claim if result is some(found) {
    angle.distance(start.pose.heading, found.heading)
        + angle.distance(found.heading, end.pose.heading)
      == angle.distance(start.pose.heading, end.pose.heading)
  }

  // It has turned by the same share as the time has passed.
  claim if result is some(found) {
    angle.distance(start.pose.heading, found.heading)
      == angle.distance(start.pose.heading, end.pose.heading) * (at.micros() - start.at.micros())
        / (end.at.micros() - start.at.micros())
  }

  pose.between(start.pose, end.pose, (at - start.at).micros(), (end.at - start.at).micros())
}
