// These tests run the real main against fakes of the two servers.
import tasks
import server/scenarios {
  Behavior, CommandResult, FakeResponse, Peers, main_host, peer_address, run_command,
  set_peer_behavior, wait,
}
import ./end_to_end/fixtures {
  AnswerMs, drive, from_cart, one_request_each, since, skewed_cart, the_hour, until,
}
import ./end_to_end/harness { gist, is_unasked }
import ./fake_lab { Lab, Records, Scope, Trouble }
import ./moments { ms }

with scenarios
with Peers = Lab.new()

// Runs the story on a machine that has the real main, and whose two servers have these records.
pub fn in_lab(records: Records, story: fn()) {
  Peers.load(records)
  variables: [Str] = [
    "LOG_URL={peer_address("log")}",
    "CALIBRATION_URL={peer_address("calibration")}",
  ]
  scenarios.run(main, autostart: false, settings: variables, story)
}

test "a wrong command line or setting exits with 2" {
  in_lab(drive([]), () => {
    result = run_command(each("", "''", "r1 --max-gap 0s", "LOG_URL= r1", "CALIBRATION_URL=x r1"))
    expect result.exit_code == 2 and result.stdout == ""
  })
}

test "an empty name for the run is called that" {
  in_lab(Records {}, () => { expect run_command("''").stderr.contains("empty") })
}

// ## Each link's own limit

test "the limits are read before the servers' addresses" {
  (options, complaint) = each<(Text, Text)>(
    ("--max-gap odom=1s --max-gap 50ms --clocks", "LOG_URL"),
    ("--max-gap a=b=1s --max-gap a=b=2s", "LOG_URL"),
    ("--max-gap odom=1.5ms", "LOG_URL"),
    ("--max-gap 1.5us", "max-gap"),
    ("--max-gap odom=0s", "max-gap"),
    ("--max-gap odom=5", "max-gap"),
    ("--max-gap =1s", "max-gap"),
    ("--max-gap odom= --max-gap odom=1s", "max-gap"),
  )
  in_lab(Records {}, () => {
    result = run_command("LOG_URL= patrol {options}")
    expect result.exit_code == 2 and result.stdout == "" and result.stderr.contains(complaint)
  })
}

// ## One period of a run

test "the period is checked before the servers' addresses" {
  both: List<Text> = ["--since", "--until"]
  (options, named) = each<(Text, List<Text>)>(
    ("--since 2027-01-05T11:00:00+01:00 --until 2027-01-05T10:00:00.000001Z", ["LOG_URL"]),
    ("--since 10:00", ["--since"]),
    ("--until 2027-01-05T10:00:00", ["--until"]),
    ("--since 10:00 {since(0)}", ["--since"]),
    ("--until 2027-01-05 {until(0)}", ["--until"]),
    ("--since 2027-01-05T10:00:00Z --until 2027-01-05T11:00:00+01:00", both),
    ("--since 2027-01-05T10:00:00.0000001Z --until 2027-01-05T10:00:00.0000009Z", both),
    ("--since 2027-01-05T11:00:00.0000001+0100 --until 2027-01-05T10:00:00.0000009Z", both),
    ("{since(0)} {until(1000)} {since(2000)}", both),
    ("{since(7_200_000)} {until(3_600_000)} {since(0)}", ["LOG_URL"]),
    ("--since 2016-12-31T23:59:60Z", ["--since"]),
    ("--until 2017-01-01T00:59:60.5+01:00", ["--until"]),
    ("--since 2016-12-31T23:59:60Z --since 2027-01-05T10:00:00Z", ["--since"]),
    ("--since 2016-12-31T23:59:59.999999Z --until 2017-01-01T00:00:00Z", ["LOG_URL"]),
  )
  in_lab(Records {}, () => {
    result = run_command("LOG_URL= patrol {options}")
    expect result.exit_code == 2 and result.stdout == ""
    expect (both + ["LOG_URL"]).filter(name => result.stderr.contains(name)) == named
    expect result.stderr.contains("earlier") == (named == both)
  })
}

test "the help describes both ends of the period" {
  in_lab(Records {}, () => {
    help = run_command("--help").stdout
    expect help.contains("--since WHEN") and help.contains("--until WHEN")
  })
}

// ## Pausing the program

// Each pause comes after the program has run for a time, and lasts for another.
fn run_paused(command_line: Str, pauses: [(Duration, Duration)]) -> CommandResult {
  (result, _) = tasks.all(
    () => run_command(command_line),
    () => for (running, paused) in pauses {
      wait(running + 1ms)  // The program has to have started.
      main_host().pause(paused)
      wait(paused)
    },
  )

  // The fakes close a connection that's idle for long, as real servers do, and the client logs
  // that.
  closed = "client: the server may have handled the request, "
    + "but the connection was closed or reset without a response\n"
  CommandResult { ..result, stderr: result.stderr.replace(closed, "") }
}

test "a pause of 70s, during the sightings or the motion, costs none of the hour" {
  set_time_limit(120s)

  // The rig takes a second, the sightings four more, and then each batch of motion takes one.
  running = each(2500ms, 6500ms)
  in_lab(Records { ..the_hour(), delay_ms: 1000 }, () => {
    healthy = run_command("r1")
    result = run_paused("r1", [(running, 70s)])
    expect result.stderr == "sightmap: 3600 placed, 0 rejected\n" and result == healthy
  })
}

table PauseLength | length: Duration {
  blink           | 300ms
  under_a_try     | 9s
  over_a_try      | 11s
  under_a_call    | 45s
  over_a_minute   | 70s
  hours           | 2h  // A scene ends a command after a day.
}

type Pauses = List<(AnswerMs, PauseLength)> where it.size <= 8

fn durations(pauses: Pauses) -> List<(Duration, Duration)> {
  pauses.map(((running_ms, paused)) => (running_ms * 1ms, paused.length))
}

test "whenever and however long the program is paused, healthy servers give the same report" (
  delay_ms: AnswerMs,
  pauses: Pauses,
) {
  in_lab(Records { ..skewed_cart([from_cart("a", 2090)]), page_size: 6, delay_ms }, () => {
    healthy = run_command("r1 --clocks")
    expect gist(healthy) == ["a 6.05 0"]
    expect run_paused("r1 --clocks", durations(pauses)) == healthy
  })
}

test "a pause doesn't make a bad stretch or a blip into an outage" (pauses: Pauses) {
  scope = each(Scope.stretch(ms(0), ms(0) + 20m), Scope.spell("log", 5, 5s))
  troubles: List<Trouble> = [Trouble { scope, response: FakeResponse { status: 504 } }]
  records = Records { ..one_request_each(30, false), troubles }
  in_lab(records, () => {
    unpaused = run_command("r1")
    expect gist(unpaused)[29] == "s29 31 0"
    Peers.load(records)
    result = run_paused("r1", durations(pauses))

    // The ration of retries goes by the clock, so a pause may change when the client logs it.
    rationed = "client: not retried, "
      + "because a site keeps failing and its retry budget is used up (see Retry.budget)\n"
    expect CommandResult { ..result, stderr: result.stderr.replace(rationed, "") } == unpaused
  })
}

test "a server that stays down is given a minute and less than three, apart from any pause" (
  running_ms: AnswerMs,
  paused: PauseLength,
  hangs: Bool,
) {
  in_lab(one_request_each(120, false), () => {
    set_peer_behavior("log", Behavior {
      path: "/motion",
      response: if hangs { :stall } else { :status(503) },
    })

    start = Clock.now()
    result = run_paused("r1", [(running_ms * 5ms, paused.length)])
    expect result.exit_code == 3 and is_unasked(result.stdout.lines()[119])

    // A little of the pause may be counted.
    expect 59s <= Clock.now() - start - paused.length < 3m
  })
}
