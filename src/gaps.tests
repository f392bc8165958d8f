fn limits(words: [Str]) -> Limits {
  Limits { choices: words.map(word => Choice.read(word) else panic("the test's words are good")) }
}

test "a frame's own limit wins over a bare one, in any order" {
  chosen = each(limits(["odom=1s", "50ms"]), limits(["50ms", "odom=1s"]))
  expect chosen.of("odom") == 1s and chosen.of("base") == 50ms
}

test "of two for one frame, or two bare ones, the last wins" {
  chosen = limits(["odom=3s", "1s", "odom=2s", "4s"])
  expect chosen.of("odom") == 2s and chosen.of("base") == 4s
}

expect limits(["odom=1s"]).of("base") == 500ms

test "a choice is split at its last =" {
  expect Choice.read("a=b=1s") == Choice { frame: "a=b", max_gap: 1s }
  expect Choice.read("==1s") == Choice { frame: "=", max_gap: 1s }
}

test "an empty frame or a bad time is refused" {
  time = each("", "0s", "-1s", "5", "1.5us", "--help", "1s=")
  expect Choice.read(time) is none and Choice.read("odom={time}") is none
  expect Choice.read("=1s") is none
}

test "a choice is read back from its text" (choice: Choice) {
  expect Choice.read("{choice}") == if choice.frame == "" { none } else { choice }
}
