// The runs and the troubles that the end-to-end tests of several subjects share.
import server/scenarios { FakeResponse }
import ../fake_lab { Measured, Records, Sampled, Seen, Timed }
import ../model { Asked }
import ../moments { ms }

// ## Single records

pub fn ahead(id: Str, at_ms: Int, frame: Str = "camera") -> Seen {
  Seen { id, at: ms(at_ms), frame, x: 2.0, y: 0.0 }
}

pub fn still(at: Moment) -> (Text, Sampled) {
  ("base", Sampled { at, x: 0.0, y: 0.0, degrees: 0.0 })
}

pub fn mounted(frame: Str, parent: Str, from_ms: Int, x: F64) -> (Text, Measured) {
  id = "{frame} on {parent}"
  (frame, Measured { id, parent, valid_from: ms(from_ms), x, y: 0.0, degrees: 0.0 })
}

// ## The drive, whose times are counted from 1970

// The base faces north and drives north at 1 m/s, while the camera swings through straight ahead.
// The mast is moved forward at 1 s. The base is reset after 2 s, and logs nothing from 2.2 to 3 s.
pub fn drive(sightings: [Seen]) -> Records {
  var records = Records { sightings: copy sightings }
  for i in 0..=20 {
    at = ms(i * 200)
    degrees = if i % 2 == 0 { 350.0 } else { 10.0 }
    records.samples.push(("camera", Sampled { at, x: 0.0, y: 0.0, degrees }))
    if 11 < i < 15 { continue }

    epoch = if i <= 10 { 0 } else { 1 }
    records.samples.push(("base", Sampled { at, x: 10.0, y: F64(i) * 0.2, degrees: 90.0, epoch }))
  }

  mast = Measured { id: "m1", parent: "base", valid_from: ms(0), x: 0.5, y: 0.0, degrees: 0.0 }
  records.mounts.push(("mast", mast))
  records.mounts.push(("mast", Measured { ..mast, id: "m2", valid_from: ms(1000), x: 0.75 }))
  records
}

// ## The cart

// The cart's times are in milliseconds after 2027-01-05T10:00:00Z.
pub fn cart_time(count: Int) -> Moment { Moment.from_ms(1_799_143_200_000 + count) }

pub fn from_cart(id: Str, at_ms: Int, frame: Str = "cam") -> Seen {
  Seen { id, at: cart_time(at_ms), frame, x: 0.0, y: 0.0 }
}

pub fn timed(id: Str, from_ms: Int, ahead_us: Int) -> Timed {
  Timed { id, valid_from: cart_time(from_ms), ahead_us }
}

// The base's x is its sample's stamp, in seconds. The camera is 1 m ahead of it, and 2 m from 5 s.
pub fn cart(sightings: [Seen]) -> Records {
  m1 = Measured { id: "m1", parent: "base", valid_from: cart_time(0), x: 1.0, y: 0.0, degrees: 0.0 }
  m2 = Measured { ..m1, id: "m2", valid_from: cart_time(5000), x: 2.0 }
  Records {
    moving: Map.of_pairs([("base", "map")]),
    sightings: copy sightings,
    samples: List.filled_by(101, i => {
      ("base", Sampled { at: cart_time(i * 100), x: F64(i) / 10.0, y: 0.0, degrees: 0.0 })
    }),
    mounts: [("cam", m1), ("cam", m2)],
  }
}

// The base drops three samples, and moves on a frame that's only sampled each second.
pub fn cart_on_odom() -> Records {
  var records = cart([from_cart("a", 1050), from_cart("b", 2200)])
  records.moving = Map.of_pairs([("base", "odom"), ("odom", "map"), ("arm", "base")])
  records.samples.retain(((_, sample)) => not (cart_time(2100) <= sample.at <= cart_time(2300)))
  for second in 0..=10 {
    records.samples.push(("odom", still(cart_time(second * 1000)).1))
  }

  records
}

// The cart, with its camera's clock 40 ms ahead.
pub fn early_cart(sightings: [Seen]) -> Records {
  Records { ..cart(sightings), sighting_clocks: [("cam", timed("c1", 0, 40_000))] }
}

// The early cart, with its base's motion clock 3 s ahead.
pub fn skewed_cart(sightings: [Seen]) -> Records {
  Records { ..early_cart(sightings), motion_clocks: [("base", timed("b1", 0, 3_000_000))] }
}

// ## Periods

// The options for a period of the cart's run.
pub fn since(at_ms: Int) -> Text { "--since {cart_time(at_ms)}" }
pub fn until(at_ms: Int) -> Text { "--until {cart_time(at_ms)}" }

// The random runs' true instants are on a grid of 50 ms, from -0.7 to 10.6 s.
pub type GridPoint = Int where -15 <= it <= 215

// Either end may be open, and they may come in either order.
pub fn with_period(clocks: Bool, one: GridPoint?, other: GridPoint?) -> Asked {
  if one is some(a) and other is some(b) {
    return Asked { clocks, since: ms(min(a, b) * 50), until: ms(max(a, b) * 50 + 50) }
  }

  Asked { clocks, since: one.map(at => ms(at * 50)), until: other.map(at => ms(at * 50)) }
}

// ## Runs that need many requests

// The base drives east for an hour, and is sampled every 100 ms. There's a sighting each second.
pub fn the_hour(frame: Str = "base") -> Records {
  Records {
    sightings: List.filled_by(3600, i => ahead("s{i}", i * 1000 + 50, frame)),
    samples: List.filled_by(36_001, i => {
      ("base", Sampled { at: ms(i * 100), x: F64(i), y: 0.0, degrees: 0.0 })
    }),
    mounts: [mounted("cam", "base", 0, 0.5)],
    page_size: 1000,
  }
}

// Sighting i needs a request of its own, which has two pages. That's for the calibrations of frame
// f{i} if `is_fixed`, and otherwise for the base's motion at minute i.
pub fn one_request_each(count: Int, is_fixed: Bool) -> Records {
  var records = Records {}
  for i in 0..count {
    records.sightings.push(ahead("s{i}", i * 60_000, if is_fixed { "f{i}" } else { "base" }))
    for step in 0..4 {
      records.mounts.push(mounted("f{i}", "map", -step, F64(i)))
      at = ms(i * 60_000 + step)
      records.samples.push(("base", Sampled { at, x: F64(i), y: 0.0, degrees: 0.0 }))
    }
  }

  records
}

// Sighting i is in a moving frame of its own, whose one sample is only found by both of its clocks.
pub fn two_clocks_each(count: Int) -> Records {
  var records = Records {}
  for i in 0..count {
    frame = "f {i}&"
    records.moving[frame] = "map"
    records.sightings.push(from_cart("s{i}", 1000 + i, frame))
    records.sighting_clocks.push((frame, timed("c{i}", 0, i * 1000)))
    records.motion_clocks.push((frame, timed("b{i}", 0, i * 7000)))
    at = cart_time(1000 + i * 7)
    records.samples.push((frame, Sampled { at, x: F64(i), y: 0.0, degrees: 0.0 }))
  }

  records
}

// ## How a busy or slow server answers

// A status of 0 drops the connection.
pub table Busy | status: Int {
  throttled    | 429
  bad_gateway  | 502
  unavailable  | 503
  timed_out    | 504
  dropped      | 0
}

pub table Pace | delay_ms: Int {
  instant      | 0
  brisk        | 300
  slow         | 1200
  crawling     | 9000
}

pub table RetryAfter | headers: List<(Text, Text)> {
  unsaid             | []
  one_second         | [("retry-after", "1")]
  some_seconds       | [("retry-after", "16")]
  an_hour            | [("retry-after", "3600")]
}

pub data Refusal { busy: Busy, pace: Pace, retry_after: RetryAfter }

pub fn Refusal.response(self) -> FakeResponse {
  FakeResponse { status: @busy.status, delay_ms: @pace.delay_ms, headers: @retry_after.headers }
}

// The simulation may add a little to each delay, so this stops just short of 10 s.
pub type AnswerMs = Int where 0 <= it <= 9900
