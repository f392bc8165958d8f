// Fetches what a run's sightings need. A call that fails is recorded where its answer would have
// been, so it only costs the sightings that depend on it.
import ./calibration_server { CalibrationServer }
import ./chain { History, Rig }
import ./log_server { LogServer, Setup }
import ./motion { MaxGap }
import ./recording { Recording, Samples, Stretch }
import ./service
import ./sightings { Sighting }
import ./windows

// Works up from the sightings' frames, through every parent that each has ever had.
pub fn rig(server: CalibrationServer, setup: Setup, sightings: [Sighting]) -> Rig {
  var found = Rig { moving: setup.moving, fixed: Map() }
  var visited = Set<Text>.of([chain.map_frame])
  var frontier = Set.of(sightings.map(sighting => sighting.frame)).difference(visited)
  while not frontier.is_empty() {
    visited.add_all(frontier)
    fixed = frontier.keys().filter(frame => not found.moving.has(frame))
    answers = service.ask_each(fixed, frame => server.history(setup.robot, frame))
    for i, answer in take answers {
      found.fixed[fixed[i]] = match take answer {
        :got(history) => :known(history)
        :failed(failure) => :unavailable(failure.why)
      }
    }

    parents = frontier.keys().flat_map(frame => parents_of(found, frame))
    frontier = Set.of(parents).difference(visited)
  }

  found
}

fn parents_of(found: Rig, frame: Str) -> List<Text> {
  if found.moving.get(frame) is some(parent) { return [parent] }

  match found.fixed[frame] {
    :known(history) => history.map(mount => mount.parent)
    :unavailable(_) => []
  }
}

pub fn recording(
  server: LogServer,
  instants: Map<Text, List<Moment>>,
  max_gap: MaxGap,
) -> Recording {
  var stretches = Map<Text, List<Stretch>>()
  for frame, times in instants { stretches[frame] = motion(server, frame, times, max_gap) }
  Recording { max_gap, stretches }
}

fn motion(server: LogServer, frame: Str, times: [Moment], max_gap: Duration) -> List<Stretch> {
  wanted = windows.around(times, max_gap)
  answers = service.ask_each(wanted, window => {
    (start, end) = window.reach(max_gap)
    server.motion(frame, start, end)
  })

  var stretches = List<Stretch>()
  for i, answer in take answers {
    samples: Samples = match take answer {
      :got(track) => :known(track)
      :failed(failure) => :unavailable(failure.why)
    }

    stretches.push(Stretch { window: wanted[i], samples })
  }

  stretches
}
