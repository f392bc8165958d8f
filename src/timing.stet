// When each sighting was truly seen.
import ./chain
import ./clocks { Clocks, Offset }
import ./fault { Fault }
import ./pose { Point }
import ./sightings { Roll, Sighting }
import ./wire

// The true instant, and the id of the measurement that gave it.
pub data Correction { seen: Moment, measurement_id: Text }

// A sighting at its true instant. It has no stamp, so that nothing can be looked up by one.
pub data Observation { seen: Moment, frame: Text, point: Point }

// A sighting in the map's own frame is in the same place whenever it was seen.
fn needs_clock(sighting: Sighting) -> Bool { sighting.frame != chain.map_frame }

pub fn frames_to_ask(roll: Roll) -> List<Text> {
  claim every _, entry in roll.entries {
    if entry is :seen(sighting) {
      sighting.frame == chain.map_frame or result.has(sighting.frame)
    }
  }

  var frames = Set<Text>()
  for _, entry in roll.entries {
    invariant every key, done in roll.entries {
      if not _rest.has(key) and done is :seen(sighting) {
        sighting.frame == chain.map_frame or frames.has(sighting.frame)
      }
    }

    if entry is :seen(sighting) and needs_clock(sighting) { frames.add(sighting.frame) }
  }

  frames.keys()
}

pub spec fn clock_was_fetched(sighting: Sighting, clocks: Clocks) -> Bool {
  sighting.frame == chain.map_frame or clocks.knows(sighting.frame)
}

// The stamp is corrected once, by the measurement that was valid at the stamp, or needs none.
pub spec fn is_true(correction: Correction?, sighting: Sighting, clocks: Clocks) -> Bool {
  if sighting.frame == chain.map_frame { return correction is none }

  made = correction else return clocks.had(sighting.frame, none, sighting.at)
  wire.earliest <= made.seen <= wire.latest and any offset: Offset {
    clocks.had(sighting.frame, offset, sighting.at)
      and made.measurement_id == offset.id
      and made.seen == sighting.at - offset.value
  }
}

// The fault is true of the clock that stamped the sighting.
pub spec fn has_fault(sighting: Sighting, clocks: Clocks, fault: Fault) -> Bool {
  sighting.frame != chain.map_frame and match fault {
    :clock(:sightings, lapse) => clocks.has_lapse(sighting.frame, sighting.at, lapse)
    :time_overflow(id) => any offset: Offset {
      clocks.had(sighting.frame, offset, sighting.at)
        and offset.id == id
        and not (wire.earliest <= sighting.at - offset.value <= wire.latest)
    }
    else => false
  }
}

pub fn correction(sighting: Sighting, clocks: Clocks) -> Correction? {
  proved require clock_was_fetched(sighting, clocks)
  claim if succeeds { is_true(result, sighting, clocks) }
  claim if fails fault { has_fault(sighting, clocks, fault) }
  claim every good: Correction? {
    if is_true(good, sighting, clocks) { succeeds and result == good }
  }

  made = try correction_in_any_year(sighting, clocks)
  if wire.Writable.of(made.seen) is none { fail Fault.time_overflow(made.measurement_id) }
  made
}

// This is none if the stamp is right as it is.
fn correction_in_any_year(sighting: Sighting, clocks: Clocks) -> Correction? {
  proved require clock_was_fetched(sighting, clocks)

  if not needs_clock(sighting) { return none }

  offset = try (clocks.offset(sighting.frame, sighting.at) catch lapse {
    fail Fault.clock(:sightings, lapse)
  })

  Correction { seen: sighting.at - offset.value, measurement_id: offset.id }
}

// The stamp, less the measurement that was valid at it, if it needs one.
pub spec fn was_seen_at(sighting: Sighting, clocks: Clocks, at: Moment) -> Bool {
  if sighting.frame == chain.map_frame { return at == sighting.at }

  (clocks.had(sighting.frame, none, sighting.at) and at == sighting.at) or any offset: Offset {
    clocks.had(sighting.frame, offset, sighting.at) and at == sighting.at - offset.value
  }
}

// This is none if the clock has no usable measurement. Unlike a correction's, it may be in any
// year.
pub fn true_instant(sighting: Sighting, clocks: Clocks) -> Moment? {
  proved require clock_was_fetched(sighting, clocks)
  claim if result is some(at) { was_seen_at(sighting, clocks, at) }
  claim every at: Moment {
    if was_seen_at(sighting, clocks, at) { result == at }
  }

  // It's the instant that the sighting is placed at.
  claim every good: Correction? {
    if is_true(good, sighting, clocks) { result == corrected(sighting, good).seen }
  }

  made = correction_in_any_year(sighting, clocks) catch _ { return none }
  made?.seen else sighting.at
}

pub fn corrected(sighting: Sighting, correction: Correction?) -> Observation {
  claim result.frame == sighting.frame and identical(result.point, sighting.point)
  claim result.seen == if correction is some(made) { made.seen } else { sighting.at }

  seen = correction?.seen else sighting.at
  Observation { seen, frame: sighting.frame, point: sighting.point }
}

// Sightings whose record or clock is bad are left out, since they need nothing more.
pub fn all_corrected(roll: Roll, clocks: Clocks) -> List<Observation> {
  proved require every _, entry in roll.entries {
    if entry is :seen(sighting) { clock_was_fetched(sighting, clocks) }
  }

  claim every _, entry in roll.entries {
    every good: Correction? {
      if entry is :seen(sighting) and is_true(good, sighting, clocks) {
        any listed in result { identical(listed, corrected(sighting, good)) }
      }
    }
  }

  roll.entries.filter_map((_, entry) => {
    :seen(sighting) = entry else return none
    corrected(sighting, correction(sighting, clocks) catch _ { return none })
  })
}
