import ./chain { Link }
import ./pose { Point, Pose }

fn cup() -> Sighting {
  Sighting { at: Moment.from_ms(50), frame: "base", point: Point { x: 2.0, y: 0.0 }, label: "cup" }
}

test "a placed sighting has its map position, and what that came from" {
  step = Step {
    link: Link { frame: "base", parent: "map", mount: none },
    pose: Pose { x: 0.0, y: 0.0, heading: 0 },
    source: :samples(Moment.from_ms(0), Moment.from_ms(100), none),
  }

  placement = Placement { point: Point { x: 1.23456789, y: -1e-16 }, steps: [step] }
  expect line(Verdict { key: :id("a"), outcome: :placed(cup(), placement) })
    == `{"id":"a","status":"placed","label":"cup","at":"1970-01-01T00:00:00.050Z","frame":"base",`
      + `"x":1.234568,"y":0,"chain":[{"frame":"base","parent":"map",`
      + `"samples":["1970-01-01T00:00:00.000Z","1970-01-01T00:00:00.100Z"]}]}`
}

test "a rejected sighting names its link, and has no position" {
  broken = BrokenLink { frame: "base", parent: "map", fault: :gap(none, none) }
  expect line(Verdict { key: :id("a"), outcome: :rejected(cup(), broken) })
    == `{"id":"a","status":"rejected","label":"cup","at":"1970-01-01T00:00:00.050Z",`
      + `"frame":"base","link":{"frame":"base","parent":"map"},"reason":"gap",`
      + `"explanation":"base -> map: there's no sample near that time"}`
}

test "a record without an id is quoted" {
  expect line(Verdict { key: :record("[1,\n2]"), outcome: :unreadable("no id") })
    == `{"record":"[1,\n2]","status":"rejected","reason":"unreadable_sighting",`
      + `"explanation":"the log's record can't be read: no id"}`
}

test "any rejection is one line that names its link" (id: Text, broken: BrokenLink) {
  text = line(Verdict { key: :id(id), outcome: :rejected(cup(), broken) })
  expect not text.has('\n')
  expect json.decode<Line>(text).link == LinkLine { frame: broken.frame, parent: broken.parent }
}

test "each fault has its own reason, and an explanation with its details" {
  (early, late) = (Moment.from_ms(1), Moment.from_ms(901))
  (fault, code, detail) = each<(Fault, Text, Text)>(
    (:gap(early, late), "gap", "{early} and {late} are 900ms apart"),
    (:gap(early, none), "gap", "follows the one at {early}"),
    (:gap(none, late), "gap", "before the one at {late}"),
    (:reset(early, late), "reset", "reset between {early} and {late}"),
    (:half_turn(early, late), "half_turn", "half a turn between {early} and {late}"),
    (:conflicting_samples(late), "conflicting_samples", "different samples for {late}"),
    (:motion_unavailable("down"), "motion_unavailable", "motion couldn't be fetched: down"),
    (:calibration(:none_begun), "no_calibration", "had no calibration"),
    (:calibration(:expired("m1", late)), "expired_calibration", "m1 expired at {late}"),
    (:calibration(:conflicting("m1", "m2")), "conflicting_calibrations", "m1 and m2 differ"),
    (:calibration(:unavailable("down")), "calibration_unavailable", "couldn't be fetched: down"),
    (:clock(:sightings, :none_begun), "no_clock", "sightings clock hadn't been measured"),
    (:clock(:motion, :expired("c1", late)), "expired_clock", "c1 of its motion clock expired"),
    (:clock(:motion, :conflicting("a", "b")), "conflicting_clocks", "a and b of its motion clock"),
    (
      :clock(:motion, :unavailable("x")),
      "clock_unavailable",
      "motion clock couldn't be fetched: x",
    ),
    (:clock_change("b1", early, late), "clock_change", "b1 of its motion clock"),
    (:clock_change("b1", early, late), "clock_change", "at {early} and {late}"),
    (:time_overflow("c1"), "overflow", "c1 of its sightings clock"),
    (:circular, "circular", "back into its own chain"),
    (:overflow, "overflow", "too large"),
  )
  broken = BrokenLink { frame: "base", parent: none, fault }
  printed = json.parse(line(Verdict { key: :id("a"), outcome: :rejected(cup(), broken) }))
  expect printed.at("reason").text() == code
  expect printed.at("explanation").text().contains(detail)
}

expect to_micrometre(F64.max_value()) == F64.max_value()
