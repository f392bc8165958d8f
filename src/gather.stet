// Fetches what a run's sightings need. A call that fails is recorded where its answer would have
// been, so it only costs the sightings that depend on it.
import ./batches
import ./calibration_server { CalibrationServer }
import ./chain { Mounting, Rig }
import ./clocks { Clocks }
import ./dated { History, Timeline }
import ./fault { ClockKind }
import ./gaps { Limits }
import ./log_server { LogServer, Setup }
import ./motion { MaxGap, Track }
import ./recording { Recording, Stretch, serve }
import ./timing { Observation }
import ./windows { Window }

// The frames are all different.
pub fn clocks(server: CalibrationServer, robot: Str, kind: ClockKind, frames: [Text]) -> Clocks {
  claim every frame in frames { result.knows(frame) }

  // Each frame has its own answer, and a failure is never taken for a clock that's right.
  claim result is :measured(histories)
    and any batches.ask_each<Text, Timeline<Duration>>(asked, _) returned answers {
      asked == frames and every frame, history in histories {
        any i, answer in answers { asked.get(i) == frame and history == answer }
      }
    }

  answers = batches.ask_each(frames, frame => {
    claim if succeeds {
      any CalibrationServer.clock(_, owner, asked, asked_kind) returned offsets {
        owner == robot and asked == frame and asked_kind == kind and result == offsets
      }
    }

    server.clock(robot, frame, kind)
  })

  var histories = Map<Text, History<Duration>>()
  for i, answer in take answers { histories[frames[i]] = answer }

  :measured(histories)
}

// Works up from the sightings' frames, through every parent that each has ever had.
pub fn rig(server: CalibrationServer, setup: Setup, observations: [Observation]) -> Rig {
  claim result.is_closed() and every observation in observations { result.knows(observation.frame) }
  claim follows(result, setup)

  var found = Rig { moving: Map(), fixed: Map() }
  var frontier = unknown(found, observations.map(observation => observation.frame))
  while not frontier.is_empty() {
    invariant follows(found, setup) and not frontier.has(chain.map_frame)
    invariant every observation in observations {
      found.knows(observation.frame) or frontier.has(observation.frame)
    }

    invariant every frame: Text, parent: Text {
      if found.has_parent(frame, parent) { found.knows(parent) or frontier.has(parent) }
    }

    copy_moving(edit found, setup, frontier)
    fetch_fixed(edit found, server, setup, frontier)
    parents = frontier.flat_map(frame => parents_of(found, frame))
    prove every frame in frontier {
      every parent: Text {
        if found.has_parent(frame, parent) { parents.has(parent) }
      }
    }

    frontier = unknown(found, parents)
  }

  found
}

// The log decides which frames move, and what their parents are.
spec fn follows(found: Rig, setup: Setup) -> Bool {
  (every frame, parent in found.moving { setup.moving.get(frame) == parent })
    and every frame, _ in found.fixed { not setup.moving.has(frame) }
}

// Each of the frames that has yet to be looked up, once.
fn unknown(found: Rig, frames: [Text]) -> List<Text> {
  claim every frame in frames { found.knows(frame) or result.has(frame) }
  claim every frame in result { not found.knows(frame) }

  Set.of(frames).keys().filter(frame => {
    frame != chain.map_frame and not found.moving.has(frame) and not found.fixed.has(frame)
  })
}

// Adds those of the frames that move, with the parents that the log gave them.
fn copy_moving(edit found: Rig, setup: Setup, frames: [Text]) {
  claim identical(found.fixed, (old found).fixed)
  claim every frame: Text {
    found.moving.get(frame)
      == if frames.has(frame) and setup.moving.has(frame) {
        setup.moving.get(frame)
      } else {
        (old found).moving.get(frame)
      }
  }

  for i, frame in frames {
    invariant every other: Text {
      found.moving.get(other)
        == if frames[..i].has(other) and setup.moving.has(other) {
          setup.moving.get(other)
        } else {
          (old found).moving.get(other)
        }
    }

    if setup.moving.get(frame) is some(parent) { found.moving[frame] = parent }
  }
}

// Adds those of the frames that don't move, with their calibrations.
fn fetch_fixed(edit found: Rig, server: CalibrationServer, setup: Setup, frames: [Text]) {
  claim identical(found.moving, (old found).moving)
  claim every frame: Text {
    if frames.has(frame) and not setup.moving.has(frame) {
      found.fixed.has(frame)
    } else {
      identical(found.fixed.get(frame), (old found).fixed.get(frame))
    }
  }

  // Each fixed frame has its own answer, and a failure is never taken for a lack of measurements.
  claim any batches.ask_each<Text, Timeline<Mounting>>(asked, _) returned answers {
    asked == frames.filter(frame => not setup.moving.has(frame))
      and every frame in asked { has_answer(found, frame, asked, answers) }
  }

  fixed = frames.filter(frame => not setup.moving.has(frame))
  answers = batches.ask_each(fixed, frame => {
    claim if succeeds {
      any CalibrationServer.history(_, robot, asked) returned history {
        robot == setup.robot and asked == frame and identical(result, history)
      }
    }

    server.history(setup.robot, frame)
  })

  spec given = answers
  for i, answer in take answers {
    invariant identical(found.moving, (old found).moving)
    invariant every other: Text {
      if fixed[..i].has(other) {
        found.fixed.has(other)
      } else {
        identical(found.fixed.get(other), (old found).fixed.get(other))
      }
    }

    invariant every frame in fixed[..i] { has_answer(found, frame, fixed, given) }

    found.fixed[fixed[i]] = answer
  }
}

spec fn has_answer(found: Rig, frame: Str, asked: [Text], answers: [History<Mounting>]) -> Bool {
  any i, answer in answers {
    asked.get(i) == frame and found.fixed.get(frame) is some(kept) and identical(kept, answer)
  }
}

fn parents_of(found: Rig, frame: Str) -> List<Text> {
  proved require found.moving.has(frame) != found.fixed.has(frame)
  claim never panics
  claim every parent: Text {
    if found.has_parent(frame, parent) { result.has(parent) }
  }

  if found.moving.get(frame) is some(parent) { return [parent] }

  match found.fixed[frame] {
    :known(history) => history.listed.map(mount => mount.value.parent)
    :unavailable(_) => []
  }
}

// The instants are true ones, and `motion_clocks` has the clock of each of their frames.
pub fn recording(
  server: LogServer,
  instants: Map<Text, List<Moment>>,
  motion_clocks: Clocks,
  limits: Limits,
) -> Recording {
  proved require every frame, _ in instants { motion_clocks.knows(frame) }
  claim result.limits == limits and identical(result.clocks, motion_clocks)
  claim every frame, times in instants {
    every at in times { result.covers(frame, at) }
  }

  var stretches = Map<Text, List<Stretch>>()
  for frame, times in instants {
    stretches[frame] = motion(server, frame, motion_clocks.stamps(frame, times), limits.of(frame))
  }

  Recording { limits, clocks: motion_clocks, stretches }
}

fn motion(server: LogServer, frame: Str, times: [Moment], max_gap: MaxGap) -> List<Stretch> {
  claim every at in times { serve(result, at) }

  // Each window has its own answer, and a failure is never taken for a lack of samples.
  claim any batches.ask_each<Window, Track>(wanted, _) returned answers {
    result.map(stretch => stretch.window) == wanted
      and every i, answer in answers { identical(result[i].samples, answer) }
  }

  wanted = windows.around(times, max_gap)
  answers = batches.ask_each(wanted, window => {
    claim if succeeds {
      any LogServer.motion(_, asked, first, last) returned track {
        asked == frame and (first, last) == window.reach(max_gap) and identical(result, track)
      }
    }

    (start, end) = window.reach(max_gap)
    server.motion(frame, start, end)
  })

  var stretches = List<Stretch>()
  for i, answer in take answers {
    invariant stretches.map(stretch => stretch.window) == wanted[..i]

    stretches.push(Stretch { window: wanted[i], samples: answer })
  }

  stretches
}
