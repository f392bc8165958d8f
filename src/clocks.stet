// How far ahead of the true time a frame's clock was.
import ./dated { History, Measurement }
import ./fault { Lapse }

// Its value is the stamp minus the true time.
pub type Offset = Measurement<Duration>

// Either the clocks that stamp the frames' sightings, or those that stamp their motion. They're
// trusted if they weren't to be asked about.
pub type Clocks = trusted | measured(Map<Text, History<Duration>>)

pub spec fn Clocks.knows(self, frame: Str) -> Bool {
  self is :trusted or @history(frame) is not none
}

spec fn Clocks.history(self, frame: Str) -> History<Duration>? {
  if self is :measured(histories) { histories.get(frame) } else { none }
}

spec fn Clocks.is_right(self, frame: Str) -> Bool {
  self is :trusted or (@history(frame) is some(:known(timeline)) and timeline.listed.is_empty())
}

// The offset applied to the frame's clock at that time. None stands for a clock that's right.
pub spec fn Clocks.had(self, frame: Str, offset: Offset?, at: Moment) -> Bool {
  measurement = offset else return @is_right(frame)
  @history(frame) is some(history) and dated.applies(history, measurement, at)
}

pub spec fn Clocks.has_lapse(self, frame: Str, at: Moment, lapse: Lapse) -> Bool {
  not @is_right(frame) and @history(frame) is some(history) and dated.has_lapse(history, at, lapse)
}

pub fn Clocks.offset(self, frame: Str, at: Moment) -> Offset? {
  proved require @knows(frame)
  claim never panics
  claim if succeeds { @had(frame, result, at) }
  claim if fails lapse { @has_lapse(frame, at, lapse) }
  claim every good: Offset? {
    if @had(frame, good, at) { succeeds and result == good }
  }

  :measured(histories) = self else return none
  history = histories.get(frame) else panic("every clock that's needed was looked up")
  if history is :known(timeline) and timeline.listed.is_empty() {
    none
  } else {
    dated.valid_at(history, at)
  }
}

// What the clock showed at that true instant.
pub fn stamp(offset: Offset?, at: Moment) -> Moment {
  claim result == if offset is some(measurement) { at + measurement.value } else { at }

  at + (offset?.value else 0s)
}

// The instants at which the clock has a fault are left out, since no motion is read for them.
pub fn Clocks.stamps(self, frame: Str, instants: [Moment]) -> List<Moment> {
  proved require @knows(frame)
  claim every at in instants {
    every offset: Offset? {
      if @had(frame, offset, at) { result.has(stamp(offset, at)) }
    }
  }

  instants.filter_map(at => stamp(@offset(frame, at) catch _ { return none }, at))
}

pub fn Clocks.applies(self, frame: Str, offset: Offset, at: Moment) -> Bool {
  proved require @knows(frame)
  claim result == @had(frame, offset, at)

  (@offset(frame, at) catch _ { return false }) == offset
}
