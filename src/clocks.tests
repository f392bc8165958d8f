import ./dated { Timeline }
import ./moments { second }

fn c1() -> Offset {
  Offset { id: "c1", value: 2s, valid_from: second(10), valid_until: second(20) }
}

pub fn of_cam(history: History<Duration>) -> Clocks { :measured(Map.of_pairs([("cam", history)])) }

test "a clock is right if it wasn't asked about, or its list is empty" {
  expect each(Clocks.trusted, of_cam(:known(Timeline([])))).offset("cam", second(0)) is none
}

test "a clock with measurements is never taken to be right" {
  clocks = of_cam(:known(Timeline([c1()])))
  expect clocks.offset("cam", second(9)) fails :none_begun
  expect clocks.offset("cam", second(10)) == c1()
  expect clocks.offset("cam", second(20)) fails :expired("c1", _)
}

test "nor is one whose list couldn't be fetched" {
  expect of_cam(:unavailable("down")).offset("cam", second(0)) fails :unavailable("down")
}
