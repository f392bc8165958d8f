import ./moments { ms }

test "instants share a window for 60 times the limit, however far apart they are" {
  expect around([ms(30_001), ms(0), ms(30_000), ms(0)], 500ms)
    == [Window { first: ms(0), last: ms(30_000) }, Window { first: ms(30_001), last: ms(30_001) }]
  expect around([], 500ms).is_empty()
}

test "a busy minute is split up" {
  expect around(List.filled_by(600, i => ms(i * 100)), 500ms)
    == [Window { first: ms(0), last: ms(30_000) }, Window { first: ms(30_100), last: ms(59_900) }]
}

test "each instant has one window, and they're in order" (times: List<u8>, max_gap_ms: u8) {
  windows = around(times.map(time => ms(time)), Duration.from_ms(max_gap_ms))
  for time in times { expect windows.count(window => window.serves(ms(time))) == 1 }
  for i in 1..windows.size { expect windows[i - 1].last < windows[i].first }
}
