// What --clocks corrects, and which clocks it asks for.
import json
import time
import server/scenarios { FakeResponse, Peers, run_command }
import ../fake_lab { Lab, Records, Rewrite, Seen, Timed, Trouble }
import ../main { in_lab }
import ../model { Used }
import ./fixtures {
  ahead, cart, cart_on_odom, cart_time, early_cart, from_cart, skewed_cart, still, timed,
}
import ./harness { Times, chains, corrected, gist, routes_asked, times, uncorrected }

with scenarios
with Peers = Lab.new()

// Each call for a clock so far, as "frame stamps".
fn clocks_asked() -> List<Text> {
  calls = Peers.calls.filter(call => call.route[1] == "clocks")
  calls.map(call => "{call.query["frame"]} {call.query["stamps"]}")
}

test "without --clocks, no clock is asked for or corrected" {
  in_lab(early_cart([from_cart("a", 2090), from_cart("b", 5020)]), () => {
    result = run_command("r1")
    expect gist(result) == ["a 3.09 0", "b 7.02 0"] and clocks_asked().is_empty()
    expect times(result) == [uncorrected(2090), uncorrected(5020)]
  })
}

test "with only empty lists, --clocks changes nothing in the report" (seed: u64) {
  in_lab(Records { ..model.random_records(seed), sighting_clocks: [], motion_clocks: [] }, () => {
    expect run_command("r1 --clocks") == run_command("r1")
  })
}

test "each clock is asked for once, and only if a sighting may need it" {
  var records = cart_on_odom()
  for frame in ["base", "map", "cam", "", "sonar"] {
    records.sightings.push(from_cart("in {frame}", 3000, frame))
  }

  // The arm's chain breaks at the sonar, which has no calibration.
  records.moving["arm"] = "sonar"
  records.sightings.push(from_cart("in arm", 3000, "arm"))
  in_lab(records, () => {
    _ = run_command("r1 --clocks")
    expect clocks_asked().sorted() == [
      "arm sightings",
      "base motion",
      "base sightings",
      "cam sightings",
      "odom motion",
      "sonar sightings",
    ]
  })
}

// ## The clocks that stamp sightings

test "a sighting is placed at its true instant, with that instant's calibration" {
  in_lab(early_cart([from_cart("a", 2090), from_cart("b", 5020)]), () => {
    result = run_command("r1 --clocks")
    expect gist(result) == ["a 3.05 0", "b 5.98 0"] and result.exit_code == 0
    expect times(result) == [corrected(2090, 2050), corrected(5020, 4980)]
    expect chains(result)[1][0].calibration == "m1"
  })
}

test "a fault in a sighting's own clock names only its frame, and nothing more is asked" {
  c1 = timed("c1", 0, 40_000)
  (listed, reason, exit_code) = each<(List<Timed>, Text, Int)>(
    ([Timed { ..c1, valid_until: cart_time(2090) }], "expired_clock", 1),
    ([timed("c1", 3000, 40_000)], "no_clock", 1),
    ([c1, timed("c2", 0, 50_000)], "conflicting_clocks", 1),
    ([timed("c1", 0, 777)], "clock_unavailable", 3),
  )
  records = Records {
    ..cart([from_cart("a", 2090)]),
    sighting_clocks: listed.map(measurement => ("cam", measurement)),
    rewrite: Rewrite { route: "clocks", original: "777", replacement: "0.5" },
  }

  in_lab(records, () => {
    result = run_command("r1 --clocks")
    expect gist(result) == ["a {reason} cam"] and result.exit_code == exit_code
    expect result.stdout.contains(`"link":{"frame":"cam"},`)
    expect result.stdout.contains("sightings clock") and times(result) == [uncorrected(2090)]
    expect routes_asked() == ["rig", "sightings", "clocks"]
  })
}

test "a true instant outside the years 0000 to 9999 is an overflow of the sighting's own clock" {
  (edge, outward) =
    each<(Text, Int)>(("0000-01-01T00:00:00Z", -1), ("9999-12-31T23:59:59.999999Z", 1))
  last = time.parse(edge) else panic("it's a time")
  at = last - outward * 1s
  excess = each(0, 1)
  clock = Timed { id: "c1", valid_from: at, ahead_us: -outward * (1_000_000 + excess) }
  records = Records {
    sightings: [Seen { ..ahead("a", 0, "base"), at }],
    samples: [still(last)],
    sighting_clocks: [("base", clock)],
  }

  in_lab(records, () => {
    result = run_command("r1 --clocks")
    if excess == 0 {
      expect gist(result) == ["a 2 0"] and times(result)[0].seen == last
    } else {
      expect gist(result) == ["a overflow base"] and result.exit_code == 1
      expect result.stdout.contains(`"link":{"frame":"base"},`)
      expect times(result) == [Times { at, seen: none, clock: none }]
    }
  })
}

// ## The clocks that stamp motion

fn base_between(before_ms: Int, after_ms: Int, clock: Str) -> Used {
  Used { frame: "base", parent: "map", samples: (cart_time(before_ms), cart_time(after_ms)), clock }
}

test "a link is read by its own clock, and calibrations by the true time" {
  in_lab(skewed_cart([from_cart("a", 2090)]), () => {
    result = run_command("r1 --clocks")
    expect gist(result) == ["a 6.05 0"]
    expect chains(result)[0]
      == [Used { frame: "cam", parent: "base", calibration: "m1" }, base_between(5000, 5100, "b1")]
  })
}

test "a reset is found by its stamps, and the rejected line still has its true instant" {
  var records = skewed_cart([from_cart("a", 2090)])
  for edit sample in records.samples {
    if sample.1.at >= cart_time(5100) { sample.1.epoch = 1 }
  }

  // A reset comes before a change of clock.
  if each(false, true) {
    records.motion_clocks.push(("base", timed("b2", 2060, 3_020_000)))
  }

  in_lab(records, () => {
    result = run_command("r1 --clocks")
    expect gist(result) == ["a reset base"] and times(result) == [corrected(2090, 2050)]
    expect result.stdout.contains("between {cart_time(5000)} and {cart_time(5100)}")
  })
}

test "motion isn't interpolated across a change of clock measurement" {
  var records = skewed_cart([from_cart("a", 2040), from_cart("b", 2090), from_cart("c", 2290)])
  records.motion_clocks.push(("base", timed("b2", 2060, 3_020_000)))
  in_lab(records, () => {
    result = run_command("r1 --clocks")
    expect gist(result) == ["a 6 0", "b clock_change base", "c 6.27 0"] and result.exit_code == 1
    expect result.stdout.contains(`"link":{"frame":"base","parent":"map"},"reason":"clock_change"`)

    lines = result.stdout.lines().map(line => json.parse(line))
    expect lines[0].at("chain").item(1).decode<Used>() == base_between(5000, 5000, "b1")
    expect lines[2].at("chain").item(1).decode<Used>() == base_between(5200, 5300, "b2")
  })
}

// The samples that the sighting needs were truly taken at 2.0 and 2.1 s.
test "a sample may be from a measurement's first microsecond, but not from where it ends" {
  (first, end) = (cart_time(2000), cart_time(2100))
  b1 = timed("b1", 0, 3_000_000)
  (listed, line) = each<(List<Timed>, Text)>(
    ([Timed { ..b1, valid_from: first, valid_until: end + 1us }], "a 6.05 0"),
    ([Timed { ..b1, valid_from: first + 1us }], "a clock_change base"),
    ([Timed { ..b1, valid_until: end }], "a clock_change base"),
    ([b1, Timed { ..b1, id: "b2", valid_from: end + 1us }], "a 6.05 0"),
    ([b1, Timed { ..b1, id: "b2", valid_from: end }], "a clock_change base"),
    ([b1, b1], "a 6.05 0"),
  )
  motion_clocks: List<(Text, Timed)> = listed.map(measurement => ("base", measurement))
  in_lab(Records { ..early_cart([from_cart("a", 2090)]), motion_clocks }, () => {
    expect gist(run_command("r1 --clocks")) == [line]
  })
}

test "a motion clock that can't be fetched names its link, and costs no sighting on the map" {
  missing = Trouble { scope: :clock("base", "motion"), response: FakeResponse { status: 404 } }
  records = early_cart([from_cart("a", 2090), from_cart("b", 2090, "map")])
  in_lab(Records { ..records, troubles: [missing] }, () => {
    result = run_command("r1 --clocks")
    expect gist(result) == ["a clock_unavailable base", "b 0 0"] and result.exit_code == 3
    expect result.stdout.contains(`"link":{"frame":"base","parent":"map"}`)
    expect result.stdout.contains("motion clock")
    expect times(result) == [corrected(2090, 2050), uncorrected(2090)]
    expect Peers.calls.all(call => call.route[1] != "motion")
  })
}

// The fake log server panics at a time that isn't RFC 3339.
test "a motion clock that reads outside the years 0000 to 9999 finds a gap" {
  (edge, ahead_us) = each<(Text, Int)>(
    ("0000-01-01T00:00:00Z", -86_400_000_000),
    ("9999-12-31T23:59:59.999999Z", 86_400_000_000),
  )
  at = time.parse(edge) else panic("it's a time")
  records = Records {
    sightings: [Seen { ..ahead("a", 0, "base"), at }],
    samples: [still(at)],
    motion_clocks: [("base", Timed { id: "b1", valid_from: at, ahead_us })],
  }

  in_lab(records, () => { expect gist(run_command("r1 --clocks")) == ["a gap base"] })
}
