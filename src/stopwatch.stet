// Times work by how long the program has run. The clock and the library's time limits go on while
// it's suspended, as by Ctrl-Z, and would blame a server for the delay.
import tasks

// A pause can't be seen directly, so time is counted in short sleeps, and no sleep counts for more
// than two ticks.
const tick = 250ms

pub type Stopwatch { pub readonly elapsed: Duration }

pub fn Stopwatch.new() -> Stopwatch { Stopwatch { elapsed: 0s } }

// Adds the time that the work takes to `elapsed`. Its waits are canceled once it has taken `limit`.
pub fn Stopwatch.time<R>(edit self, limit: Duration = forever, work: fn() -> R) -> R {
  (result, taken) = tasks.race(work, () => count_up_to(limit))
  @elapsed += taken
  result
}

// Returns false if the task was canceled.
pub fn Stopwatch.sleep(edit self, length: Duration) -> Bool {
  @time(() => tasks.sleep(length)) is :woke
}

// Returns how much it counted, which is less than `limit` if it was canceled.
fn count_up_to(limit: Duration) -> Duration {
  var counted = 0s
  while counted < limit {
    start = Clock.monotonic()
    end = tasks.sleep(min(tick, limit - counted))
    counted += min(Clock.monotonic() - start, 2 * tick)
    if end is not :woke { break }
  }

  counted
}
