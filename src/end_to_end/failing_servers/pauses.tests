// A pause of the program, as by Ctrl-Z, isn't blamed on a server.
import tasks
import server/scenarios {
  Behavior, CommandResult, FakeResponse, Peers, main_host, run_command, set_peer_behavior, wait,
}
import ../../fake_lab { Lab, Records, Scope, Trouble }
import ../../main { in_lab }
import ../../moments { ms }
import ../fixtures { AnswerMs, from_cart, one_request_each, skewed_cart, the_hour }
import ../harness { gist, is_unasked }

with scenarios
with Peers = Lab.new()

// Each pause comes after the program has run for a time, and lasts for another.
fn run_paused(command_line: Str, pauses: [(Duration, Duration)]) -> CommandResult {
  (result, _) = tasks.all(
    () => run_command(command_line),
    () => for (running, paused) in pauses {
      wait(running + 1ms)  // The program has to have started.
      main_host().pause(paused)
      wait(paused)
    },
  )

  // The fakes close a connection that's idle for long, as real servers do, and the client logs
  // that.
  closed = "client: the server may have handled the request, "
    + "but the connection was closed or reset without a response\n"
  CommandResult { ..result, stderr: result.stderr.replace(closed, "") }
}

test "a pause of 70s, during the sightings or the motion, costs none of the hour" {
  set_time_limit(120s)

  // The rig takes a second, the sightings four more, and then each batch of motion takes one.
  running = each(2500ms, 6500ms)
  in_lab(Records { ..the_hour(), delay_ms: 1000 }, () => {
    healthy = run_command("r1")
    result = run_paused("r1", [(running, 70s)])
    expect result.stderr == "sightmap: 3600 placed, 0 rejected\n" and result == healthy
  })
}

table PauseLength | length: Duration {
  blink           | 300ms
  under_a_try     | 9s
  over_a_try      | 11s
  under_a_call    | 45s
  over_a_minute   | 70s
  hours           | 2h  // A scene ends a command after a day.
}

type Pauses = List<(AnswerMs, PauseLength)> where it.size <= 8

fn durations(pauses: Pauses) -> List<(Duration, Duration)> {
  pauses.map(((running_ms, paused)) => (running_ms * 1ms, paused.length))
}

test "whenever and however long the program is paused, healthy servers give the same report" (
  delay_ms: AnswerMs,
  pauses: Pauses,
) {
  in_lab(Records { ..skewed_cart([from_cart("a", 2090)]), page_size: 6, delay_ms }, () => {
    healthy = run_command("r1 --clocks")
    expect gist(healthy) == ["a 6.05 0"]
    expect run_paused("r1 --clocks", durations(pauses)) == healthy
  })
}

test "a pause doesn't make a bad stretch or a blip into an outage" (pauses: Pauses) {
  scope = each(Scope.stretch(ms(0), ms(0) + 20m), Scope.spell("log", 5, 5s))
  troubles: List<Trouble> = [Trouble { scope, response: FakeResponse { status: 504 } }]
  records = Records { ..one_request_each(30, false), troubles }
  in_lab(records, () => {
    unpaused = run_command("r1")
    expect gist(unpaused)[29] == "s29 31 0"
    Peers.load(records)
    result = run_paused("r1", durations(pauses))

    // The ration of retries goes by the clock, so a pause may change when the client logs it.
    rationed = "client: not retried, "
      + "because a site keeps failing and its retry budget is used up (see Retry.budget)\n"
    expect CommandResult { ..result, stderr: result.stderr.replace(rationed, "") } == unpaused
  })
}

test "a server that stays down is given a minute and less than three, apart from any pause" (
  running_ms: AnswerMs,
  paused: PauseLength,
  hangs: Bool,
) {
  in_lab(one_request_each(120, false), () => {
    set_peer_behavior("log", Behavior {
      path: "/motion",
      response: if hangs { :stall } else { :status(503) },
    })

    start = Clock.now()
    result = run_paused("r1", [(running_ms * 5ms, paused.length)])
    expect result.exit_code == 3 and is_unasked(result.stdout.lines()[119])

    // A little of the pause may be counted.
    expect 59s <= Clock.now() - start - paused.length < 3m
  })
}
