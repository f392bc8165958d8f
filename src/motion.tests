import ./moments { ms }

fn sample(at_ms: Int, x: F64, degrees: Int = 0, epoch: Int = 0) -> Sample {
  Sample { at: ms(at_ms), pose: Pose { x, y: 0.0, heading: degrees * 1_000_000 }, epoch }
}

test "the nearest samples are used, in whatever order they came" {
  track = Track([sample(300, 9.0), sample(100, 1.0), sample(0, 7.0), sample(200, 2.0)])
  expect track.read(ms(125), 500ms)
    == Reading { pose: sample(0, 1.25).pose, before: ms(100), after: ms(200) }
}

test "a gap of exactly the limit is bridged, and a longer one isn't" {
  track = Track([sample(0, 0.0), sample(500, 1.0)])
  expect track.read(ms(250), 500ms).pose.x == 0.5
  expect track.read(ms(250), 500ms - 1us) fails :gap(ms(0), ms(500))
}

test "nothing is extrapolated" {
  track = Track([sample(100, 0.0), sample(200, 1.0)])
  expect track.read(ms(99), 500ms) fails :gap(none, ms(100))
  expect track.read(ms(201), 500ms) fails :gap(ms(200), none)
  expect track.read(ms(701), 500ms) fails :gap(none, none)
  expect Track([]).read(ms(0), 500ms) fails :gap(none, none)
}

test "a reset isn't bridged, but both of its sides can be used" {
  track = Track([sample(0, 0.0), sample(100, 5.0, epoch: 1), sample(200, 7.0, epoch: 1)])
  expect track.read(ms(50), 500ms) fails :reset(ms(0), ms(100))
  expect track.read(ms(0), 500ms).pose.x == 0.0
  expect track.read(ms(100), 500ms).pose.x == 5.0
  expect track.read(ms(150), 500ms).pose.x == 6.0
}

test "a sample at the very instant needs no neighbours" {
  expect Track([sample(100, 3.0)]).read(ms(100), 500ms).pose.x == 3.0
}

test "a repeated sample is harmless" {
  track = Track([sample(0, 0.0), sample(100, 1.0), sample(0, 0.0), sample(100, 1.0)])
  expect track.read(ms(50), 500ms).pose.x == 0.5
}

test "samples that disagree about an instant aren't used" {
  rival = each(sample(100, 9.0), sample(100, 1.0, epoch: 1))
  track = Track([sample(0, 0.0), sample(100, 1.0), rival, sample(200, 2.0)])
  expect track.read(ms(each(50, 100, 150)), 500ms) fails :conflicting_samples(ms(100))
}

test "half a turn between samples isn't guessed at" {
  track = Track([sample(0, 0.0, degrees: 10), sample(100, 0.0, degrees: 190)])
  expect track.read(ms(50), 500ms) fails :half_turn(ms(0), ms(100))
}
