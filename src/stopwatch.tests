import sim

test "a stopwatch adds up its work and its sleeps, and nothing between them" {
  sim.set_max_delay(0ms)
  var watch = Stopwatch()
  expect watch.time(() => tasks.sleep(1100ms)) is :woke
  _ = tasks.sleep(1m)
  expect watch.sleep(30ms) and watch.elapsed == 1130ms
}

test "work is canceled at its own limit, whatever was timed before it" {
  sim.set_max_delay(0ms)
  var watch = Stopwatch()
  start = Clock.monotonic()
  expect watch.sleep(1m) and watch.time(10_100ms, () => tasks.sleep(1h)) is :canceled
  expect watch.elapsed == 70_100ms and Clock.monotonic() - start == 70_100ms
}
