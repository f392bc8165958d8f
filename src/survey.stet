// The steps from a run's log to a verdict on each of its sightings.
import ./calibration_server { CalibrationServer }
import ./clocks { Clocks }
import ./fault { ClockKind }
import ./gaps { Limits }
import ./gather
import ./log_server { LogServer }
import ./period { Period }
import ./placing { Verdict }
import ./timing

// `left_out` is none if no period was asked for.
pub data Findings { verdicts: List<Verdict>, left_out: Int? }

// Fails only if there's no telling what the run's sightings are, or which robot made them, or if a
// limit is for a frame that doesn't move.
pub fn run(
  log: LogServer,
  calibrations: CalibrationServer,
  limits: Limits,
  asks_clocks: Bool,
  period: Period,
) -> Findings {
  // Each of the log's sightings has a verdict, or else is outside the period and is counted.
  claim if succeeds {
    any LogServer.sightings(_) returned roll {
      any placing.place_all(kept, sighting_clocks, _, _) returned _ {
        period.selects(roll, sighting_clocks, kept)
          and result.verdicts.map(verdict => verdict.key) == kept.entries.keys()
          and if period.since is none and period.until is none {
            identical(kept, roll) and result.left_out is none
          } else {
            result.left_out is some(count) and result.verdicts.size + count == roll.entries.size
          }
      }
    }
  }

  // The verdicts are about what was fetched, and the limits on gaps are those that were asked for.
  claim before placing.place_all(kept, sighting_clocks, rig, recording) {
    recording.limits == limits
      and (any LogServer.sightings(_) returned fetched {
        period.selects(fetched, sighting_clocks, kept)
      })
      and (any gather.rig(_, _, _) returned fetched { identical(fetched, rig) })
      and any gather.recording(_, _, _, _) returned fetched { identical(fetched, recording) }
  }

  // With --clocks no clock is taken on trust, and without it none is asked for.
  claim before placing.place_all(_, sighting_clocks, _, recording) {
    if asks_clocks {
      (any gather.clocks(_, _, kind, _) returned fetched {
        kind is :sightings and identical(fetched, sighting_clocks)
      })
        and any gather.clocks(_, _, kind, _) returned fetched {
          kind is :motion and identical(fetched, recording.clocks)
        }
    } else {
      sighting_clocks is :trusted and recording.clocks is :trusted and gather.clocks never called
    }
  }

  claim if succeeds {
    last placing.place_all returned verdicts and identical(result.verdicts, verdicts)
  }

  setup = log.setup()
  limits.check(setup.moving)
  clock_source = ClockSource { server: calibrations, robot: setup.robot, is_asked: asks_clocks }

  roll = log.sightings()
  total = roll.entries.size
  sighting_clocks = clock_source.clocks(:sightings, () => timing.frames_to_ask(roll))
  kept = period.select(roll, sighting_clocks)

  observations = timing.all_corrected(kept, sighting_clocks)
  rig = gather.rig(calibrations, setup, observations)
  instants = placing.instants_needed(observations, rig)
  motion_clocks = clock_source.clocks(:motion, () => instants.keys())
  recording = gather.recording(log, instants, motion_clocks, limits)

  prove every observation in observations { placing.chain_was_fetched(observation, rig, recording) }
  Findings {
    verdicts: placing.place_all(kept, sighting_clocks, rig, recording),
    left_out: if period.is_whole_run() { none } else { total - kept.entries.size },
  }
}

// Where a robot's clocks are looked up, if --clocks asks for that.
data ClockSource { server: read CalibrationServer, robot: Str, is_asked: Bool }

// Listing the frames can take a pass over the whole run, so it's only done if they're asked about.
fn ClockSource.clocks(self, kind: ClockKind, frames: fn() -> List<Text>) -> Clocks {
  if @is_asked { gather.clocks(@server, @robot, kind, frames()) } else { :trusted }
}
