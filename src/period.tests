import ./clocks { Offset, of_cam }
import ./dated { History, Timeline }
import ./moments { ms }
import ./pose { Point }
import ./sightings { Sighting }
import ./wire

fn stamped(at: Moment, frame: Str = "cam") -> Entry {
  :seen(Sighting { at, frame, point: Point { x: 0.0, y: 0.0 }, label: none })
}

fn ahead(value: Duration, valid_from: Moment) -> Offset {
  Offset { id: "c1", value, valid_from, valid_until: none }
}

test "a period has its first microsecond, but not its end" {
  period = Period { since: ms(2), until: ms(6) }
  expect period.has(ms(2)) and period.has(ms(6) - 1us)
  expect not period.has(ms(2) - 1us) and not period.has(ms(6))
}

expect Period { since: ms(2) }.has(wire.latest) and Period { until: ms(2) }.has(wire.earliest)

test "the entries that are kept stay in order, with those whose time isn't known" {
  var roll = Roll()
  entries: List<Entry> = [
    stamped(ms(3)),
    stamped(ms(1)),
    :disputed,
    stamped(ms(6)),
    :unreadable("no x"),
    stamped(ms(2)),
  ]
  for i, entry in entries { roll.add(:id("{i}"), entry) }

  kept = Period { since: ms(2), until: ms(6) }.select(roll, :trusted)
  expect kept.entries.keys() == [:id("0"), :id("2"), :id("4"), :id("5")]
}

test "a sighting goes by its true instant, and one on the map by its stamp" {
  (period, clocks) = (Period { since: ms(2) }, of_cam(:known(Timeline([ahead(1ms, ms(0))]))))
  expect period.keeps(stamped(ms(3)), clocks) and not period.keeps(stamped(ms(2)), clocks)
  expect period.keeps(stamped(ms(2), "map"), clocks)
  expect not period.keeps(stamped(ms(1), "map"), clocks)
}

test "a sighting whose clock has no usable measurement is kept, whatever its stamp" {
  history = each<History<Duration>>(
    :unavailable("down"),
    :known(Timeline([ahead(0s, ms(2))])),
    :known(Timeline([Offset { ..ahead(0s, ms(0)), valid_until: ms(1) }])),
    :known(Timeline([ahead(0s, ms(0)), ahead(1us, ms(0))])),
  )
  expect Period { since: wire.latest }.keeps(stamped(ms(1)), of_cam(history))
}

test "a true instant before the year 0000 is before the period, unless that has no start" {
  clocks = of_cam(:known(Timeline([ahead(1us, wire.earliest)])))
  expect not Period { since: wire.earliest }.keeps(stamped(wire.earliest), clocks)
  expect Period { until: wire.earliest }.keeps(stamped(wire.earliest), clocks)
}
