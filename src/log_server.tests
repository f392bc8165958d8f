import ./moments { ms }
import ./sightings { readable }

fn server() -> LogServer {
  LogServer { api: service.client("https://log.example"), run: "a/b" }
}

fn listing(items: [Str]) -> web.FakeHttp {
  web.FakeHttp { replies: [web.reply(200, `{"items":[` + items.join(",") + "]}")] }
}

// A sample's JSON. The fields are given as they're written, and one with no epoch lacks that field.
fn sample(epoch: Str?, degrees: Str = "0", at: Moment = ms(1000), x: Int = 1) -> Text {
  ending = if epoch is some(written) { `,"epoch":` + written } else { "" }
  `{"at":"` + "{at}" + `","x":` + "{x}" + `,"y":2,"degrees":` + "{degrees}{ending}}"
}

test "a bad sighting is kept beside the good ones" {
  var http = listing([
    `{"id":"a","at":"1970-01-01T01:00:01.000002999+01:00","frame":"camera","x":1,"y":2}`,
    `{"id":"b","at":"1970-01-01T00:00:01Z","frame":"camera","x":"NaN","y":2}`,
    `{"id":"c","at":"yesterday","frame":"camera","x":1,"y":2}`,
    `{"id":7}`,
    "null",
  ])
  with Http = edit http {
    roll = server().sightings()
    expect roll.entries.keys()
      == [:id("a"), :id("b"), :id("c"), :record(`{"id":7}`), :record("null")]
    expect readable(roll).map(sighting => sighting.at.micros()) == [1_000_002]
  }
}

test "a time that can't be read is told why, however it's written" {
  (at, why) = each<(Text, Text)>(
    (`"2016-12-31T23:59:60Z"`, "can't be in a leap second"),
    (`"2016-12-31t23:59:\u0036\u0030.5z"`, "can't be in a leap second"),
    (`"+002017-01-01 00:59:60+01"`, "can't be in a leap second"),
    (`"9999-12-31T23:59:60Z"`, "can't be in a leap second"),
    (`"9999-12-31T23:59:59-00:01"`, "has to be in the years 0000 to 9999"),
    (`"2016-12-30T23:59:60Z"`, "must be a date and time, such as 2026-01-02T03:04:05Z"),
    ("null", "is null"),
  )
  var http = listing([`{"id":"a","frame":"camera","x":1,"y":2,"at":` + "{at}}"])
  with Http = edit http {
    expect server().sightings().entries[:id("a")] == :unreadable(`"at": ` + why)
  }
}

test "motion is asked for to the microsecond" {
  var http = listing([sample("3", degrees: "-90")])
  with Http = edit http {
    track = server().motion("r1/base", Moment.epoch() + 1us, Moment.epoch() + 2s)
    expect track.samples is [Sample { epoch: 3, pose, .. }] and pose.heading == 270_000_000
  }

  expect http.sent[0].url
    == "https://log.example/motion?run=a%2Fb&frame=r1%2Fbase"
      + "&from=1970-01-01T00%3A00%3A00.000001Z&to=1970-01-01T00%3A00%3A02.000Z"
}

test "a sample without an epoch, or without a finite angle, fails the call" {
  var http =
    listing([each(sample(none), sample("0", degrees: "1e999"), sample("0", degrees: `"NaN"`))])
  with Http = edit http {
    expect server().motion("base", Moment.epoch(), Moment.epoch()) fails service.Failure { .. }
  }
}

test "ids that differ only in half a surrogate pair aren't taken for one sighting" {
  records = [`"\ud800"`, `"\ud801"`, `"\ufffd"`].map(id => {
    `{"id":` + id + `,"at":"1970-01-01T00:00:01Z","frame":"map","x":1,"y":2}`
  })

  var http = listing([records[0], records[1], records[2]])
  with Http = edit http {
    expect server().sightings().entries.keys()
      == [:record(records[0]), :record(records[1]), :id("\u{fffd}")]
  }
}

test "a label that was cut inside an emoji doesn't cost its sighting" {
  var http = listing([
    `{"id":"a","at":"1970-01-01T00:00:01Z","frame":"map","x":1,"y":2,"label":"cup \ud83d"}`,
  ])
  with Http = edit http {
    expect readable(server().sightings())[0].label == "cup \u{fffd}"
  }
}

test "an epoch that isn't a number fails the call, and is told what it must be" {
  epoch = each(`"5"`, "null", "true", "[5]", "1e3", "1".repeat(50))
  var http = listing([sample(epoch)])
  with Http = edit http {
    expect server().motion("base", Moment.epoch(), Moment.epoch()) fails service.Failure {
      why: `the answer can't be read: "items[0].epoch": `
        + "must be a whole number from -2^63 to 2^64 - 1, with no exponent",
      is_outage: false,
    }
  }
}

test "minus zero is the epoch 0" {
  epoch = each("-0", "-0.000")
  var http = listing([sample(epoch)])
  with Http = edit http {
    expect server().motion("base", Moment.epoch(), Moment.epoch()).samples[0].epoch == 0
  }
}

test "an epoch is kept exactly, however large or negative" {
  epoch = each(Int.min_value(), -1, 0, (1 << 53) + 1, Int.max_value())
  var http = listing([sample("{epoch}")])
  with Http = edit http {
    expect server().motion("base", Moment.epoch(), Moment.epoch()).samples[0].epoch == epoch
  }
}

table Spelling | ending: Str | is_readable: Bool {
  digits       | ""          | true
  with_point   | ".0"        | true
  fraction     | ".01"       | false
  exponent     | "e0"        | false
  scientific   | ".0E+0"     | false
}

// The first is of any sign and size up to 2^64. The second is the same, or is one that a narrower
// number would take for it.
test "two epochs are the same only if they're the same number" (bits: u64, is_negative: Bool) {
  two_to_64 = i128(u64.max_value()) + 1
  first = if is_negative { i128(bits) - two_to_64 } else { i128(bits) }
  second = first + each<i128>(0, 1, -1, 1 << 32, two_to_64 / 2, two_to_64, -two_to_64)
  spelling = each(Spelling.all)
  (start, end) = (Moment.epoch(), Moment.epoch() + 2s)
  var http = listing([
    sample("{first}", at: start, x: 0),
    sample("{second}{spelling.ending}", at: end, x: 2),
  ])

  with Http = edit http {
    if not spelling.is_readable
        or min(first, second) < -9223372036854775808
        or max(first, second) > 18446744073709551615 {
      expect server().motion("base", start, end) fails service.Failure { is_outage: false, .. }
    } else if first == second {
      expect server().motion("base", start, end).read(start + 1s, 2s).pose.x == 1.0
    } else {
      track = server().motion("base", start, end)
      expect track.read(start + 1s, 2s) fails :reset(start, end)
    }
  }
}

test "a sighting is read with its own frame, point and label" {
  var http = listing([
    `{"id":"a","at":"1969-12-31T23:59:59Z","frame":"Cam 2","x":-1.5,"y":2,"label":"cup","z":3}`,
  ])
  point = Point { x: -1.5, y: 2.0 }
  with Http = edit http {
    expect readable(server().sightings())
      == [Sighting { at: Moment.from_seconds(-1), frame: "Cam 2", point, label: "cup" }]
  }
}
