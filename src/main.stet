// sightmap RUN [--max-gap [FRAME=]TIME]... [--clocks] [--since WHEN] [--until WHEN]
//
// LOG_URL and CALIBRATION_URL say where the two servers are.
import cli
import error
import io
import settings
import system
import ./calibration_server { CalibrationServer }
import ./gaps { DoesNotMove, Limits }
import ./log_server { LogServer }
import ./period { Period }
import ./placing { Verdict }
import ./report
import ./service
import ./survey { Findings }
import ./wire { Time }

type RunName = Text where not it.is_empty(), "can't be empty"

// Places a run's sightings on the floor map, and prints a line of JSON for each. LOG_URL and
// CALIBRATION_URL say where the servers are.
data Options {
  run: RunName,  // the run's name on the log server
  // the longest time between two samples to interpolate across (500ms by default). With FRAME=,
  // it's for that moving frame alone
  max_gap: List<gaps.Choice>,
  // correct each sensor's stamps by the calibration server's measurements of its clock
  clocks: Bool,
  // leave out the sightings that were seen before this RFC 3339 time, such as 2027-01-05T10:00:00Z.
  // With --clocks, that goes by their true instants. The last one given wins
  since: List<Time>,
  // likewise, leave out those that were seen at or after this time
  until: List<Time>,
} where is_in_order(since.last(), until.last()), "--since has to be earlier than --until"

Options is cli.Cli {
  run as "RUN",
  max_gap as "--max-gap [FRAME=]TIME",
  since as "--since WHEN",
  until as "--until WHEN"
}

fn is_in_order(since: Time?, until: Time?) -> Bool {
  not (since is some(start) and until is some(end) and end.moment <= start.moment)
}

table Exit      | code: u8 {
  all_placed    | 0
  some_rejected | 1
  bad_setting   | 2
  worth_rerun   | 3
  no_report     | 4
  output_lost   | 5
}

fn connect(run: Str) -> (LogServer, CalibrationServer) {
  log_url = settings.url("LOG_URL") else fail error.other("LOG_URL isn't set")
  calibration_url =
    settings.url("CALIBRATION_URL") else fail error.other("CALIBRATION_URL isn't set")
  (
    LogServer { api: service.client(log_url), run },
    CalibrationServer { api: service.client(calibration_url) },
  )
}

spec fn listing(verdicts: [Verdict]) -> [u8] {
  verdicts.flat_map(verdict => "{report.line(verdict)}\n".bytes)
}

fn print_report(verdicts: [Verdict]) fails io.Error {
  claim if succeeds { io.printed() == listing(verdicts) }

  io.with_stdout(add => {
    for verdict in verdicts { add("{report.line(verdict)}\n") }
  })
}

// The codes are README.md's.
spec fn exit_code_for(verdicts: [Verdict]) -> Int {
  if every verdict in verdicts { verdict.outcome is :placed(_, _) } { return 0 }

  is_worth_rerun = any verdict in verdicts {
    verdict.outcome is :rejected(_, broken)
      and broken.fault is :motion_unavailable(_)
        | :calibration(:unavailable(_))
        | :clock(_, :unavailable(_))
  }

  if is_worth_rerun { 3 } else { 1 }
}

// Prints the counts to standard error, and returns the exit code.
fn summarize(verdicts: [Verdict], left_out: Int?) -> u8 {
  claim result == exit_code_for(verdicts)

  placed = verdicts.count(verdict => verdict.outcome is :placed(_, _))
  unfetched = verdicts.count(verdict => {
    verdict.outcome is :rejected(_, broken) and broken.fault.is_server_failure()
  })

  counts: LogLine = "sightmap: {placed} placed, {verdicts.size - placed} rejected"
  ending: LogLine = if left_out is some(count) { ", {count} left out" } else { "" }
  if unfetched > 0 {
    return io.report(
      Exit.worth_rerun.code,
      "{counts}, {unfetched} of them because a server failed{ending}",
    )
  }

  io.report(
    if placed == verdicts.size { Exit.all_placed.code } else { Exit.some_rejected.code },
    "{counts}{ending}",
  )
}

fn main() -> u8 {
  // Unless output was lost, it's exactly one line for each verdict, and the exit code sums them up.
  claim every survey.run(_, _, _, _, _) returned findings {
    if print_report failed _ {
      result == 5
    } else {
      io.printed() == listing(findings.verdicts) and result == exit_code_for(findings.verdicts)
    }
  }

  // A good command line always leads to a report, or to an exit code that says there's none.
  claim cli.read<Options> called
  claim if result is not 2 | 4 {
    after cli.read<Options>(_, _, _, _, _) returned _ { survey.run returned _ }
  }

  claim before survey.run(_, _, limits, asks_clocks, period) {
    any cli.read<Options>(_, _, _, _, _) returned options {
      limits.choices == options.max_gap
        and asks_clocks == options.clocks
        and period.since == options.since.last()?.moment
        and period.until == options.until.last()?.moment
    }
  }

  options = cli.read<Options>("sightmap") catch e { return cli.report(e) }
  (log, calibrations) = connect(options.run) catch e {
    return io.report(Exit.bad_setting.code, "sightmap: {e}")
  }

  Findings { verdicts, left_out } = survey.run(
    log,
    calibrations,
    Limits { choices: options.max_gap },
    options.clocks,
    Period { since: options.since.last()?.moment, until: options.until.last()?.moment },
  ) catch e {
    return match e {
      DoesNotMove(stray) => io.report(
        Exit.bad_setting.code,
        "sightmap: --max-gap: {stray.frame} isn't a moving frame in run {options.run}",
      )
      service.Failure(failure) => {
        why = system.unquoted_line(failure.why)
        io.report(
          Exit.no_report.code,
          "sightmap: can't read run {options.run} from the log server: {why}",
        )
      }
    }
  }

  print_report(verdicts) catch e {
    return io.report(Exit.output_lost.code, "sightmap: the report was cut short: {e}")
  }

  summarize(verdicts, left_out)
}
