import ./moments { second }

fn measured(id: Str, start: Int, end: Int? = none) -> Measurement<Int> {
  Measurement {
    id,
    value: 0,
    valid_from: second(start),
    valid_until: end.map(count => second(count)),
  }
}

fn valid_in(listed: [Measurement<Int>], at: Moment) -> Measurement<Int> {
  valid_at(History<Int>.known(Timeline(copy listed)), at)
}

test "a measurement applies from its own instant until the next one's" {
  history = [measured("b", 20), measured("far future", 200_000_000_000), measured("a", 10)]
  expect valid_in(history, second(10)).id == "a"
  expect valid_in(history, second(20) - 1us).id == "a"
  expect valid_in(history, second(20)).id == "b"
}

test "a later measurement isn't used for an earlier sighting" {
  expect valid_in([measured("a", 10)], second(10) - 1us) fails :none_begun
  expect valid_in([], second(10)) fails :none_begun
}

test "an expired measurement doesn't bring an older one back" {
  history = [measured("a", 10), measured("b", 20, 30)]
  expect valid_in(history, second(30) - 1us).id == "b"
  expect valid_in(history, second(30)) fails :expired("b", _)
}

test "two measurements from the same instant conflict until a newer one replaces them" {
  history = [measured("a", 10), measured("b", 10), measured("c", 20)]
  expect valid_in(history, second(15)) fails :conflicting(_, _)
  expect valid_in(history, second(20)).id == "c"
}

test "a measurement that's listed twice is no conflict" {
  expect valid_in([measured("a", 10), measured("a", 10)], second(15)).id == "a"
}

test "a conflict names the first two that differ, in the server's order" {
  history = [
    measured("z", 10),
    measured("old", 5),
    measured("z", 10),
    measured("b", 10),
    measured("a", 10),
  ]
  expect valid_in(history, second(15)) fails :conflicting("z", "b")
}
