// Which stretches of a frame's motion to fetch. Each window is one request, which serves several
// instants and fetches all of the motion between them, needed or not.

// A failed request costs all of its window's sightings, so a window spans only so many times the
// longest allowed gap. It takes every instant in that span, however far apart they are, since a bad
// stretch that fails many requests can't be told from an outage.
const max_gaps_per_window = 60

// The first and last instants that it serves.
pub data Window { first: Moment, last: Moment }

pub fn Window.serves(self, at: Moment) -> Bool { @first <= at <= @last }

// The times to fetch samples for, with both ends included.
pub fn Window.reach(self, max_gap: Duration) -> (Moment, Moment) {
  // No sample that an instant could use is left out.
  claim every at: Moment, sampled: Moment {
    if @serves(at) and (sampled - at).abs() <= max_gap { result.0 <= sampled <= result.1 }
  }

  (@first - max_gap, @last + max_gap)
}

// No two overlap, and they're in order of time.
pub spec fn are_in_order(windows: [Window]) -> Bool {
  (every window in windows { window.first <= window.last })
    and every i in 0..windows.size, j in i + 1..windows.size { windows[i].last < windows[j].first }
}

pub fn around(instants: [Moment], max_gap: Duration) -> List<Window> {
  proved require max_gap >= 0s
  claim are_in_order(result)
  claim every at in instants {
    any window in result { window.serves(at) }
  }

  // However the instants are spaced, a stretch of the log meets only a few windows, and none of
  // them reaches far beyond it.
  claim every i in 1..result.size {
    result[i].first - result[i - 1].first > max_gap * max_gaps_per_window
  }

  claim every window in result { window.last - window.first <= max_gap * max_gaps_per_window }

  var windows = List<Window>()
  sorted = instants.sorted()
  for i, at in sorted {
    invariant are_in_order(windows)
    invariant every done in sorted[..i] {
      any window in windows { window.serves(done) }
    }

    invariant if windows.last() is some(window) {
      i > 0
        and window.last == sorted[i - 1]
        and window.last - window.first <= max_gap * max_gaps_per_window
    }

    if edit windows.last() is some(window) and at - window.first <= max_gap * max_gaps_per_window {
      window.last = at
    } else {
      windows.push(Window { first: at, last: at })
    }
  }

  windows
}
