fn seen(x: F64) -> Entry {
  :seen(Sighting { at: Moment.epoch(), frame: "camera", point: Point { x, y: 0.0 }, label: none })
}

test "a repeated record keeps its first place" {
  var roll = Roll()
  for id in ["b", "a", "b"] { roll.add(:id(id), seen(1.0)) }
  expect roll.entries.keys() == [:id("b"), :id("a")]
  expect roll.readable().size == 2
}

test "an id with different records stays disputed" {
  var roll = Roll()
  for entry in [seen(1.0), each(seen(2.0), :unreadable("no x")), seen(1.0)] {
    roll.add(:id("a"), entry)
  }

  expect roll.entries.values() == [:disputed]
  expect roll.readable().is_empty()
}
