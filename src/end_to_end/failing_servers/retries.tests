// How a call is tried again, so that a short outage or one busy answer costs nothing.
import tasks
import server/scenarios {
  Behavior, FakeResponse, Peers, checkpoint, run_command, set_peer, set_peer_behavior, wait,
}
import ../../fake_lab { Lab, Records, Scope, Trouble }
import ../../main { in_lab }
import ../fixtures {
  AnswerMs, Busy, Refusal, cart, drive, early_cart, from_cart, one_request_each, the_hour,
  two_clocks_each,
}
import ../harness { gist, routes_asked, run_on }

with scenarios
with Peers = Lab.new()

test "a call that hangs is tried four times, for 10s each" {
  in_lab(drive([]), () => {
    set_peer_behavior("log", Behavior { path: "/rig", response: :stall })
    (since, start) = (checkpoint(), Clock.now())
    expect run_command("r1").exit_code == 4
    expect since.outgoing_calls("GET /rig").size == 4

    // The pauses between the tries are random, and add up to less than a second.
    expect 40s <= Clock.now() - start < 41s
  })
}

test "a busy answer is tried again, unless it says not to" {
  says_not_to = each(true, false)
  headers: List<(Text, Text)> = if says_not_to { [("x-should-retry", "false")] } else { [] }
  busy = Trouble {
    scope: :one_call("sightings", 0),
    response: FakeResponse { status: 503, headers },
  }

  in_lab(Records { ..cart([from_cart("a", 3000)]), troubles: [busy] }, () => {
    result = run_command("r1")
    if says_not_to {
      expect result.stdout == "" and result.exit_code == 4
      expect routes_asked() == ["rig", "sightings"]
    } else {
      expect gist(result) == ["a 4 0"] and result.exit_code == 0
    }
  })
}

test "retries are rationed once a server has failed many calls" {
  in_lab(one_request_each(800, false), () => {
    set_peer_behavior("log", Behavior { path: "/motion", response: :status(500) })
    since = checkpoint()
    expect run_command("r1").exit_code == 3
    expect since.outgoing_calls("GET /motion").size < 3 * 800
  })
}

// ## A server that is down or busy for up to 5 s

test "a server that's busy for 5s costs none of the hour" {
  set_time_limit(120s)
  (peer, earlier_calls, frame) =
    each<(Text, Size, Text)>(("log", 10, "base"), ("log", 0, "base"), ("calibration", 0, "cam"))
  hour = the_hour(frame)
  in_lab(hour, () => {
    healthy = run_command("r1")
    busy = Trouble {
      scope: :spell(peer, earlier_calls, 5s),
      response: FakeResponse { status: 503 },
    }

    result = run_on(Records { ..hour, troubles: [busy] })
    expect result.exit_code == 0 and result == healthy
  })
}

test "a server that's busy for 5s costs no clock" {
  // The first 20 calls are for sightings clocks, and the next 20 for motion clocks.
  scope: Scope = :spell("calibration", each<Size>(0, 10, 20, 30), 5s)
  troubles: List<Trouble> = [Trouble { scope, response: FakeResponse { status: 503 } }]
  in_lab(Records { ..two_clocks_each(20), troubles }, () => {
    expect gist(run_command("r1 --clocks")) == List.filled_by(20, i => "s{i} {i} 0")
  })
}

test "a server that refuses connections for 5s costs none of the hour" {
  set_time_limit(120s)

  // Each answer takes 100ms, so after 750ms the log goes down with requests for motion in hand.
  (peer, delay, frame) = each<(Text, Duration, Text)>(
    ("log", 750ms, "base"),
    ("log", 0s, "base"),
    ("calibration", 0s, "cam"),
  )
  in_lab(the_hour(frame), () => {
    healthy = run_command("r1")
    set_peer(peer, :slow(100ms), optional: true)
    _ = tasks.all(
      () => {
        wait(delay)

        // The scene doesn't count a refused connection as a call, so the run's length shows it.
        set_peer(peer, :down, optional: true)
        wait(5s)
        set_peer(peer, :ok)
      },
      () => {
        start = Clock.now()
        result = run_command("r1")
        expect result.exit_code == 0 and result.stdout == healthy.stdout
        expect Clock.now() - start > 5s
      },
    )
  })
}

type CallCount = Int where 0 <= it < 40
type ShortfallMs = Int where 0 <= it <= 5000

test "however and whenever a server is busy for up to 5s, the report is the healthy one" (
  is_fixed: Bool,
  earlier_calls: CallCount,
  shortfall: ShortfallMs,
  refusal: Refusal,
) {
  records = one_request_each(20, is_fixed)
  peer = if is_fixed { "calibration" } else { "log" }
  scope: Scope = :spell(peer, earlier_calls, 5s - Duration.from_ms(shortfall))
  in_lab(Records { ..records, troubles: [Trouble { scope, response: refusal.response() }] }, () => {
    result = run_command("r1")
    expect result.exit_code == 0 and gist(result) == List.filled_by(20, i => "s{i} {i + 2} 0")
  })
}

// ## One busy answer with a Retry-After

test "a Retry-After is obeyed if it's under 50s, and the next try has its full time" {
  seconds = each(1..=70)
  response = FakeResponse { status: 429, headers: [("retry-after", "{seconds}")] }
  troubles: List<Trouble> = [Trouble { scope: :one_call("rig", 0), response }]
  in_lab(Records { delay_ms: 9900, troubles }, () => {
    expect run_command("r1").exit_code == 0 and routes_asked() == ["rig", "rig", "sightings"]

    asked = if seconds < 50 { seconds * 1s } else { 5s }
    expect asked <= Peers.calls[1].at - Peers.calls[0].at < asked + 500ms
  })
}

test "a Retry-After that's nearly too long to obey doesn't cost its call" {
  (route, seconds, delay_ms) = each<(Text, Text, Int)>(
    ("sightings", "45", 6000),
    ("sightings", "30", 6000),
    ("sightings", "60", 6000),
    ("motion", "45", 6000),
    ("mounts", "48", 3000),
  )
  response = FakeResponse { status: 503, headers: [("retry-after", seconds)] }
  troubles: List<Trouble> = [Trouble { scope: :one_call(route, 0), response }]
  in_lab(Records { ..cart([from_cart("a", 3000)]), delay_ms, troubles }, () => {
    result = run_command("r1")
    expect gist(result) == ["a 4 0"] and result.exit_code == 0
  })
}

type Route = rig | sightings | clocks | mounts | motion

test "whatever its Retry-After, one busy answer costs nothing if the server then answers in time" (
  busy: Busy,
  busy_ms: AnswerMs,
  delay_ms: AnswerMs,
  route: Route,
  is_second_page: Bool,
) {
  seconds = each(0, 1, 25, 35, 40, 41, 45, 49, 50, 60, Int.max_value())
  scope: Scope = :one_call(route.name, if route is :motion and is_second_page { 1 } else { 0 })
  response = FakeResponse {
    status: busy.status,
    headers: [("retry-after", "{seconds}")],
    delay_ms: busy_ms,
  }

  records = Records { ..early_cart([from_cart("a", 3040)]), page_size: 6, delay_ms }
  in_lab(Records { ..records, troubles: [Trouble { scope, response }] }, () => {
    result = run_command("r1 --clocks")
    expect gist(result) == ["a 4 0"] and result.exit_code == 0
  })
}
