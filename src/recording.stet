// The motion that was fetched for a run.
import ./clocks { Clocks, Offset }
import ./fault { Fault }
import ./fetched { Fetched }
import ./gaps { Limits }
import ./motion { Reading, Track }
import ./windows { Window }

pub data Stretch { window: Window, samples: Fetched<Track> }

// `clocks` are those that stamp motion, and the stretches go by their stamps.
pub data Recording { limits: Limits, clocks: Clocks, stretches: Map<Text, List<Stretch>> }

// A reading, and the id of any measurement of the clock that it was found by.
pub data TimedReading { reading: Reading, measurement_id: Text? }

// All that it takes to read the frame's motion at that true instant was asked for.
pub spec fn Recording.covers(self, frame: Str, at: Moment) -> Bool {
  @clocks.knows(frame) and every offset: Offset? {
    if @clocks.had(frame, offset, at) { @covers_stamp(frame, clocks.stamp(offset, at)) }
  }
}

// Both samples were taken while the offset applied.
spec fn Recording.is_steady(self, frame: Str, offset: Offset?, reading: Reading) -> Bool {
  measurement = offset else return true
  @clocks.had(frame, offset, reading.before - measurement.value)
    and @clocks.had(frame, offset, reading.after - measurement.value)
}

// It's what the samples give at the stamp that the frame's clock showed at that true instant.
spec fn Recording.gives(self, frame: Str, at: Moment, offset: Offset?, reading: Reading) -> Bool {
  stamp = clocks.stamp(offset, at)
  @clocks.had(frame, offset, at)
    and @covers_stamp(frame, stamp)
    and @read_stamp(frame, stamp) returns found
    and identical(found, reading)
}

// The fault is true of the frame's clock at that true instant, or else of its samples.
pub spec fn Recording.has_fault(self, frame: Str, at: Moment, fault: Fault) -> Bool {
  match fault {
    :clock(kind, lapse) => kind is :motion and @clocks.has_lapse(frame, at, lapse)
    :clock_change(id, before, after) => any offset: Offset, reading: Reading {
      @gives(frame, at, offset, reading)
        and not @is_steady(frame, offset, reading)
        and (id, before, after) == (offset.id, reading.before, reading.after)
    }
    else => any offset: Offset? {
      @clocks.had(frame, offset, at) and @has_stamp_fault(frame, clocks.stamp(offset, at), fault)
    }
  }
}

pub fn Recording.read(self, frame: Str, at: Moment) -> TimedReading {
  proved require @covers(frame, at)
  claim never panics
  claim if fails fault { @has_fault(frame, at, fault) }

  // The frame's own clock is corrected once, and good motion is never refused.
  claim if succeeds {
    any offset: Offset? {
      @gives(frame, at, offset, result.reading)
        and @is_steady(frame, offset, result.reading)
        and result.measurement_id == offset?.id
    }
  }

  claim every offset: Offset?, reading: Reading {
    if @gives(frame, at, offset, reading) and @is_steady(frame, offset, reading) { succeeds }
  }

  // The measurement never changes, even for a moment, between the samples that are used.
  claim every offset: Offset, between: Moment {
    if succeeds
        and @clocks.had(frame, offset, at)
        and result.reading.before - offset.value <= between <= result.reading.after - offset.value {
      @clocks.had(frame, offset, between)
    }
  }

  offset = @clocks.offset(frame, at) catch lapse { fail Fault.clock(:motion, lapse) }
  reading = @read_stamp(frame, clocks.stamp(offset, at))
  if offset is some(used)
      and not (@clocks.applies(frame, used, reading.before - used.value)
        and @clocks.applies(frame, used, reading.after - used.value)) {
    fail Fault.clock_change(used.id, reading.before, reading.after)
  }

  TimedReading { reading, measurement_id: offset?.id }
}

// The frame's motion around that stamp was asked for, and its stretches are in order of time.
pub spec fn Recording.covers_stamp(self, frame: Str, at: Moment) -> Bool {
  @stretches.get(frame) is some(stretches) and serve(stretches, at)
}

pub spec fn serve(stretches: [Stretch], at: Moment) -> Bool {
  windows.are_in_order(stretches.map(stretch => stretch.window))
    and any stretch in stretches { stretch.window.serves(at) }
}

// The fault is true of the frame's samples at that stamp, or says why they couldn't be fetched.
spec fn Recording.has_stamp_fault(self, frame: Str, at: Moment, fault: Fault) -> Bool {
  @stretches.get(frame) is some(stretches) and any stretch in stretches {
    stretch.window.serves(at) and match stretch.samples {
      :known(track) => track.has_fault(at, @limits.of(frame), fault)
      :unavailable(why) => fault == :motion_unavailable(why)
    }
  }
}

fn Recording.read_stamp(self, frame: Str, at: Moment) -> Reading {
  proved require @covers_stamp(frame, at)
  claim never panics
  claim if fails fault { @has_stamp_fault(frame, at, fault) }

  // It reads that frame's own samples for that stamp, with its own limit on gaps.
  claim every stretch in @stretches[frame] {
    if stretch.window.serves(at) {
      if stretch.samples is :known(track) and track.read(at, @limits.of(frame)) returns reading {
        succeeds and identical(result, reading)
      } else {
        fails
      }
    }
  }

  match @stretch(frame, at).samples {
    :known(track) => track.read(at, @limits.of(frame))
    :unavailable(why) => fail Fault.motion_unavailable(why)
  }
}

fn Recording.stretch(self, frame: Str, at: Moment) -> read Stretch {
  proved require @covers_stamp(frame, at)
  claim never panics
  claim any stretch in @stretches[frame] { identical(stretch, result) }
  claim result.window.serves(at)
  claim every stretch in @stretches[frame] {
    if stretch.window.serves(at) { identical(stretch, result) }
  }

  if @stretches.get(frame) is some(stretches)
      and stretches.get(stretches.partition_point(each => each.window.last < at)) is some(stretch)
      and stretch.window.serves(at) {
    return stretch
  }

  panic("motion was asked for at every instant that a chain needs it")
}
