fn degrees(whole: Int) -> Angle { whole * 1_000_000 }

test "degrees wrap into one turn" {
  expect from_degrees(90.0) == degrees(90)
  expect from_degrees(-90.0) == degrees(270)
  expect from_degrees(720.5) == 500_000
  expect from_degrees(each(360.0, -1e-12, 359.9999999)) == 0
  expect from_degrees(1e300) is not none
  expect from_degrees(each(F64.infinity(), F64.nan())) is none
}

test "every finite number of degrees is an angle" (bits: u64) {
  number = F64.from_bits(bits)
  expect (from_degrees(number) is not none) == number.is_finite()
}

test "a turn through zero goes the short way in both directions" {
  expect between(degrees(350), degrees(10), 1, 2) == 0
  expect between(degrees(350), degrees(10), 3, 4) == degrees(5)
  expect between(degrees(10), degrees(350), 3, 4) == degrees(355)
}

test "a turn through 180 degrees goes the short way" {
  expect between(degrees(170), degrees(190), 1, 2) == degrees(180)
}

test "opposite directions have no short way" {
  expect between(degrees(10), degrees(190), 1, 2) is none
  expect between(0, half_turn - 2, 1, 2) == degrees(90) - 1
  expect between(0, half_turn + 2, 1, 2) == degrees(270) + 1
}

expect between(0, degrees(90), 1 << 59, 1 << 60) == degrees(45)
