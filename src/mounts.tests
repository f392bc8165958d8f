fn second(count: Int) -> Moment { Moment.from_seconds(count) }

fn mount(id: Str, start: Int, end: Int? = none) -> Mount {
  Mount {
    id,
    parent: "base",
    pose: Pose { x: 0.0, y: 0.0, heading: 0 },
    valid_from: second(start),
    valid_until: end.map(count => second(count)),
  }
}

test "a measurement applies from its own instant until the next one's" {
  history = [mount("b", 20), mount("far future", 200_000_000_000), mount("a", 10)]
  expect valid_at(history, second(10)).id == "a"
  expect valid_at(history, second(20) - 1us).id == "a"
  expect valid_at(history, second(20)).id == "b"
}

test "a later measurement isn't used for an earlier sighting" {
  expect valid_at([mount("a", 10)], second(10) - 1us) fails :no_calibration
  expect valid_at([], second(10)) fails :no_calibration
}

test "an expired measurement doesn't bring an older one back" {
  history = [mount("a", 10), mount("b", 20, 30)]
  expect valid_at(history, second(30) - 1us).id == "b"
  expect valid_at(history, second(30)) fails :expired_calibration("b", _)
}

test "two measurements from the same instant conflict until a newer one replaces them" {
  history = [mount("a", 10), mount("b", 10), mount("c", 20)]
  expect valid_at(history, second(15)) fails :conflicting_calibrations(_, _)
  expect valid_at(history, second(20)).id == "c"
}

test "a measurement that's listed twice is no conflict" {
  expect valid_at([mount("a", 10), mount("a", 10)], second(15)).id == "a"
}
