pub fn readable(roll: Roll) -> List<Sighting> {
  roll.entries.filter_map((_, entry) => if entry is :seen(sighting) { sighting } else { none })
}

fn seen(x: F64) -> Entry {
  :seen(Sighting { at: Moment.epoch(), frame: "camera", point: Point { x, y: 0.0 }, label: none })
}

test "a repeated record keeps its first place" {
  var roll = Roll()
  for id in ["b", "a", "b"] { roll.add(:id(id), seen(1.0)) }
  expect roll.entries.keys() == [:id("b"), :id("a")]
  expect readable(roll).size == 2
}

test "an id with different records stays disputed" {
  var roll = Roll()
  for entry in [seen(1.0), each(seen(2.0), :unreadable("no x")), seen(1.0)] {
    roll.add(:id("a"), entry)
  }

  expect roll.entries.values() == [:disputed]
  expect readable(roll).is_empty()
}

type Few = Int where 0 <= it < 3

test "each id has its own record, unless it was given two" (records: List<(Few, Few)>) {
  var roll = Roll()
  for (id, x) in records { roll.add(:id("{id}"), seen(F64(x))) }

  expect roll.entries.size == Set.of(records.map(record => record.0)).size
  for (id, x) in records {
    has_rival = records.any(other => other.0 == id and other.1 != x)
    expect roll.entries[:id("{id}")] == if has_rival { :disputed } else { seen(F64(x)) }
  }
}
