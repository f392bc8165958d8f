test "a point is turned counterclockwise, and then shifted" {
  moved = Pose { x: 10.0, y: 20.0, heading: 90_000_000 }.to_parent(Point { x: 2.0, y: 1.0 })
  expect moved.x.is_near(9.0, 1e-12) and moved.y.is_near(22.0, 1e-12)
}

test "a point keeps its distance from the frame's origin" (heading: Angle, x: i16, y: i16) {
  moved = Pose { x: 3.0, y: -4.0, heading }.to_parent(Point { x: F64(x), y: F64(y) })
  expect (moved.x - 3.0).hypot(moved.y + 4.0).is_near(F64(x).hypot(F64(y)), 1e-9)
}

test "a pose between two others has moved and turned by the same share" {
  start = Pose { x: 0.0, y: 8.0, heading: 340_000_000 }
  end = Pose { x: 4.0, y: 0.0, heading: 20_000_000 }
  expect between(start, end, 1, 4) == Pose { x: 1.0, y: 6.0, heading: 350_000_000 }
}
