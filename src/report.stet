// The line of JSON that's printed for each sighting.
import json { Json }
import ./fault { BrokenLink, Fault }
import ./placing { Placement, Step, Verdict }
import ./sightings { Sighting }

type Status = placed | rejected

// A field that's none is left out.
data Line {
  id: Text? = none,
  record: Text? = none,
  status: Status,
  label: Text? = none,
  at: Moment? = none,
  seen: Moment? = none,
  clock: Text? = none,
  frame: Text? = none,
  x: F64? = none,
  y: F64? = none,
  chain: List<LinkLine>? = none,
  link: LinkLine? = none,
  reason: Text? = none,
  explanation: Text? = none,
}

data LinkLine {
  frame: Text,
  parent: Text?,
  calibration: Text? = none,
  samples: (Moment, Moment)? = none,
  clock: Text? = none,
}

Line is Json

pub fn line(verdict: Verdict) -> Text {
  claim not result.has('\n')
  claim any fields: Line { json.spells(result, fields) and fields.tells(verdict) }

  json.encode(fields_of(verdict))
}

// The line names its sighting. It has a position if that was placed, and otherwise a reason and any
// link that broke.
spec fn Line.tells(self, verdict: Verdict) -> Bool {
  is_named = match verdict.key {
    :id(id) => @id == id and @record is none
    :record(record) => @record == record and @id is none
  }

  is_refusal = @status is :rejected and @x is none and @y is none and @chain is none
  is_timed = @seen == verdict.correction?.seen and @clock == verdict.correction?.measurement_id
  is_named and is_timed and match verdict.outcome {
    :placed(_, placement) => @status is :placed
      and identical(@x, some(to_micrometre(placement.point.x)))
      and identical(@y, some(to_micrometre(placement.point.y)))
      and @link is none
      and @reason is none
    :rejected(_, broken) => is_refusal
      and @link == LinkLine { frame: broken.frame, parent: broken.parent }
      and @reason == reason(broken.fault)
    :unreadable(_) => is_refusal and @reason == "unreadable_sighting"
    :disputed => is_refusal and @reason == "conflicting_sightings"
  }
}

fn fields_of(verdict: Verdict) -> Line {
  claim result.tells(verdict)

  var fields = match verdict.outcome {
    :placed(sighting, placement) => placed(sighting, placement)
    :rejected(sighting, broken) => rejected(sighting, broken)
    :unreadable(why) => bad_record("unreadable_sighting", "the log's record can't be read: {why}")
    :disputed => bad_record("conflicting_sightings", "the log has different records with this id")
  }

  match verdict.key {
    :id(id) => fields.id = id
    :record(record) => fields.record = record
  }

  Line { ..fields, seen: verdict.correction?.seen, clock: verdict.correction?.measurement_id }
}

fn about(sighting: Sighting, status: Status) -> Line {
  Line { status, label: sighting.label, at: sighting.at, frame: sighting.frame }
}

fn placed(sighting: Sighting, placement: Placement) -> Line {
  Line {
    ..about(sighting, :placed),
    x: to_micrometre(placement.point.x),
    y: to_micrometre(placement.point.y),
    chain: placement.steps.map(step => link_line(step)),
  }
}

// Adding zero turns -0 into 0.
fn to_micrometre(metres: F64) -> F64 { metres.round_to(6) + 0.0 }

fn link_line(step: Step) -> LinkLine {
  link = LinkLine { frame: step.link.frame, parent: step.link.parent }
  match step.source {
    :calibration(id) => LinkLine { ..link, calibration: id }
    :samples(before, after, measurement_id) => LinkLine {
      ..link,
      samples: (before, after),
      clock: measurement_id,
    }
  }
}

fn rejected(sighting: Sighting, broken: BrokenLink) -> Line {
  name = if broken.parent is some(parent) { "{broken.frame} -> {parent}" } else { broken.frame }
  Line {
    ..about(sighting, :rejected),
    link: LinkLine { frame: broken.frame, parent: broken.parent },
    reason: reason(broken.fault),
    explanation: "{name}: {explain(broken.fault)}",
  }
}

fn bad_record(code: Str, explanation: Str) -> Line {
  Line { status: :rejected, reason: code, explanation }
}

table reason(fault: Fault) -> Str {
  :gap(_, _)                       => "gap"
  :reset(_, _)                     => "reset"
  :half_turn(_, _)                 => "half_turn"
  :conflicting_samples(_)          => "conflicting_samples"
  :motion_unavailable(_)           => "motion_unavailable"
  :calibration(:none_begun)        => "no_calibration"
  :calibration(:expired(_, _))     => "expired_calibration"
  :calibration(:conflicting(_, _)) => "conflicting_calibrations"
  :calibration(:unavailable(_))    => "calibration_unavailable"
  :clock(_, :none_begun)           => "no_clock"
  :clock(_, :expired(_, _))        => "expired_clock"
  :clock(_, :conflicting(_, _))    => "conflicting_clocks"
  :clock(_, :unavailable(_))       => "clock_unavailable"
  :clock_change(_, _, _)           => "clock_change"
  :circular                        => "circular"
  :overflow or :time_overflow(_)   => "overflow"
}

fn explain(fault: Fault) -> Text {
  match fault {
    :gap(some(before), some(after)) =>
      "the samples at {before} and {after} are {after - before} apart, which is too long a gap"
    :gap(some(before), none) => "no sample follows the one at {before} soon enough"
    :gap(none, some(after)) => "no sample comes shortly enough before the one at {after}"
    :gap(none, none) => "there's no sample near that time"
    :reset(before, after) => "its position was reset between {before} and {after}"
    :half_turn(before, after) =>
      "it made exactly half a turn between {before} and {after}, and could have gone either way"
    :conflicting_samples(at) => "the log has different samples for {at}"
    :motion_unavailable(why) => "its motion couldn't be fetched: {why}"
    :calibration(:none_begun) => "it isn't a moving frame, and had no calibration at that time"
    :calibration(:expired(id, at)) => "calibration {id} expired at {at}"
    :calibration(:conflicting(id, rival_id)) =>
      "calibrations {id} and {rival_id} differ, but take effect at the same time"
    :calibration(:unavailable(why)) => "its calibrations couldn't be fetched: {why}"
    :clock(kind, :none_begun) => "its {kind.name} clock hadn't been measured yet at that time"
    :clock(kind, :expired(id, at)) => "measurement {id} of its {kind.name} clock expired at {at}"
    :clock(kind, :conflicting(id, rival_id)) =>
      "measurements {id} and {rival_id} of its {kind.name} clock differ, but begin together"
    :clock(kind, :unavailable(why)) =>
      "the measurements of its {kind.name} clock couldn't be fetched: {why}"
    :clock_change(id, before, after) =>
      "measurement {id} of its motion clock doesn't cover both samples, at {before} and {after}"
    :time_overflow(id) =>
      "measurement {id} of its sightings clock gives a time outside the years 0000 to 9999"
    :circular => "it leads back into its own chain, which never reaches the map"
    :overflow => "it gives a position that's too large to work with"
  }
}
