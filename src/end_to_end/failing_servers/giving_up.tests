// A server is given up on once it has been down or busy for a minute, and not before.
import json
import time
import server/scenarios {
  Behavior, FakeResponse, PeerRequest, Peers, checkpoint, run_command, set_peer_behavior,
}
import ../../fake_lab { Lab, Records, Scope, Seen, Trouble, hang }
import ../../main { in_lab }
import ../../moments { ms }
import ../fixtures {
  Refusal, RetryAfter, ahead, drive, one_request_each, still, the_hour, two_clocks_each,
}
import ../harness { gist, is_unasked, lacks_motion, run_on }

with scenarios
with Peers = Lab.new()

// ## A bad stretch of the log isn't taken for an outage

// The trouble is a stretch of the log, which may only cost the sightings within 31 s of it.
fn check_bad_stretch(records: Records, start: Moment, end: Moment, response: FakeResponse) {
  in_lab(records, () => {
    healthy = run_command("r1")
    bad = Trouble { scope: :stretch(start, end), response }
    result = run_on(Records { ..records, troubles: [bad] })
    (lines, healthy_lines) = (result.stdout.lines(), healthy.stdout.lines())
    expect healthy.exit_code == 0 and result.exit_code == 3
    expect lines.size == records.sightings.size
    for i, seen in records.sightings {
      expect lines[i] == healthy_lines[i]
        or (start - 31s <= seen.at <= end + 31s and lacks_motion(lines[i]))
      expect not is_unasked(lines[i])
    }
  })
}

test "ten bad minutes of the hour cost only their own sightings" {
  set_time_limit(120s)
  response = FakeResponse { status: each(429, 502, 503, 504) }
  check_bad_stretch(the_hour(), ms(0) + 10m, ms(0) + 20m, response)
}

// These are the longest stretches that README.md says won't cost the rest of a frame, and two short
// ones.
table BadStretch  | length: Duration | response: FakeResponse {
  briefly_refused | 10m              | FakeResponse { status: 504 }
  briefly_hung    | 1m               | hang
  long_refused    | 40m              | FakeResponse { status: 504 }
  long_hung       | 6m               | hang
}

test "with jitter, or a sighting every 2s, a bad stretch doesn't cost the rest of the hour" {
  set_time_limit(120s)
  sightings = each(
    List.filled_by(3600, i => ahead("s{i}", i * 1000 + i % 2, "base")),
    List.filled_by(1800, i => ahead("s{i}", i * 2000, "base")),
  )
  bad = each(BadStretch.briefly_refused, BadStretch.briefly_hung)
  start = ms(600_000)
  check_bad_stretch(Records { ..the_hour(), sightings }, start, start + bad.length, bad.response)
}

type Step = Int where 0 <= it <= 35_000
type Steps = List<Step> where 1 <= it.size <= 4

test "however the sightings are spaced, a bad stretch costs only those within 31s of it" (
  steps: Steps,
  bad: BadStretch,
  start_second: u8,
) {
  set_time_limit(120s)
  start = ms(Int(start_second) * 1000)
  var records = Records { page_size: 1000 }, at = ms(0)
  while at < start + bad.length + 10m {
    count = records.sightings.size
    records.sightings.push(Seen { ..ahead("s{count}", 0, "base"), at })
    records.samples.push(still(at))
    at += 750ms + steps[count % steps.size] * 1ms
  }

  check_bad_stretch(records, start, start + bad.length, bad.response)
}

// ## An outage is over within three minutes

test "a log server that hangs isn't waited on for every window" {
  in_lab(drive(List.filled_by(100, i => ahead("s{i}", i * 60_000, "base"))), () => {
    set_peer_behavior("log", Behavior { path: "/motion", response: :stall })
    since = checkpoint()
    expect gist(run_command("r1")) == List.filled_by(100, i => "s{i} motion_unavailable base")
    expect since.outgoing_calls("GET /motion").size == 2 * 8 * 4
  })
}

test "a sighting whose motion was never asked for says so" {
  in_lab(drive(List.filled_by(17, i => ahead("s{i}", i * 60_000, "base"))), () => {
    set_peer_behavior("log", Behavior { path: "/motion", response: :status(504), delay: 9s })
    lines = run_command("r1").stdout.lines()
    expect lines.map(line => json.parse(line).at("explanation").text()) == List.filled_by(17, i => {
      skipped = if i < 16 {
        ""
      } else {
        "it wasn't asked for, since the server had failed for a minute: "
      }

      "base -> map: its motion couldn't be fetched: {skipped}the server answered with status 504"
    })
  })
}

test "the hour is over within three minutes if its motion always hangs or is busy" {
  hangs = each(true, false)
  in_lab(the_hour(), () => {
    set_peer_behavior("log", Behavior {
      path: "/motion",
      response: if hangs { :stall } else { :status(503) },
    })

    start = Clock.now()
    result = run_command("r1")
    lines = result.stdout.lines()
    expect result.exit_code == 3 and Clock.now() - start < 3m
    expect lines.size == 3600 and lines.all(lacks_motion)
    if hangs { expect is_unasked(lines[3599]) }
  })
}

test "a server that hangs on clocks is given a minute, and less than three" {
  in_lab(two_clocks_each(100), () => {
    set_peer_behavior("calibration", Behavior { path: "/clocks", response: :stall })
    start = Clock.now()
    result = run_command("r1 --clocks")
    expect result.exit_code == 3 and 60s <= Clock.now() - start < 3m
    expect gist(result) == List.filled_by(100, i => "s{i} clock_unavailable f {i}&")
    expect is_unasked(result.stdout.lines()[99])
  })
}

test "a server that asks for a long wait and then hangs is given less than three minutes" {
  busy = FakeResponse { status: 503, headers: [("retry-after", "49")] }
  var records = one_request_each(40, false)

  // Only the first call is answered. Then the first try of each is refused, for three batches.
  records.troubles.push(Trouble {
    scope: :one_call("motion", 0),
    response: FakeResponse { status: 404 },
  })

  for i in 1..39 {
    if 8 <= i < 15 or 23 <= i < 31 { continue }
    records.troubles.push(Trouble { scope: :one_call("motion", i), response: busy })
  }

  records.troubles.push(Trouble { scope: :stretch(ms(0), ms(0) + 1h), response: hang })
  in_lab(records, () => {
    start = Clock.now()
    expect is_unasked(run_command("r1").stdout.lines()[39])
    expect 3 * 59s <= Clock.now() - start < 3m
  })
}

// ## Any mix of answers and failures

fn request_of(i: Int, is_fixed: Bool) -> Scope {
  if is_fixed { :history("f{i}") } else { :stretch(ms(i * 60_000), ms(i * 60_000)) }
}

// Which sighting of `one_request_each` a call is for.
fn sighting_of(call: PeerRequest) -> Int? {
  if call.route[1] == "mounts" { return call.query["frame"][1..].to_int() }
  (try time.parse(try call.query.get("to"))).ms() / 60_000
}

type Fate = answered | missing | broken | refused(Refusal) | hung | hung_after_a_page

fn Fate.trouble(self, scope: Scope) -> Trouble? {
  match self {
    :answered => none
    :missing => Trouble { scope, response: FakeResponse { status: 404 } }
    :broken => Trouble { scope, response: FakeResponse { status: 500 } }
    :refused(refusal) => Trouble { scope, response: refusal.response() }
    :hung => Trouble { scope, response: hang }
    :hung_after_a_page => Trouble { scope, response: hang, spares_first_page: true }
  }
}

// This goes by the calls that the server saw, and knows nothing of batches or tries.
fn check_fates(fates: [Fate], is_fixed: Bool) {
  records = one_request_each(fates.size, is_fixed)
  var troubles = List<Trouble>()
  for i, fate in fates {
    if fate.trouble(request_of(i, is_fixed)) is some(trouble) { troubles.push(trouble) }
  }

  in_lab(Records { ..records, troubles }, () => {
    var last_answer = Clock.now(), asked = Set<Int>()
    result = run_command("r1")
    for call in Peers.calls {
      i = sighting_of(call) else continue
      asked.add(i)
      is_failing = fates[i] is :refused(_) | :hung
        or (fates[i] is :hung_after_a_page and call.query.has("cursor"))
      if not is_failing { last_answer = call.at }
    }

    silence = Clock.now() - last_answer
    expect silence < 3m
    expect asked.size == fates.size or silence >= 60s

    (lines, gists) = (result.stdout.lines(), gist(result))
    expect lines.size == fates.size
    for i, fate in fates {
      expect is_unasked(lines[i]) == not asked.has(i)
      expect gists[i]
        == if asked.has(i) and fate is :answered {
          "s{i} {i + 2} 0"
        } else if is_fixed {
          "s{i} calibration_unavailable f{i}"
        } else {
          "s{i} motion_unavailable base"
        }
    }
  })
}

type Streak = Int where 1 <= it <= 30
type Streaks = List<(Fate, Streak)> where it.size <= 5

test "a failed request costs no other sighting, unless the server has failed for a minute" (
  streaks: Streaks,
  is_fixed: Bool,
) {
  check_fates(streaks.flat_map(((fate, count)) => List.filled(count, fate)), is_fixed)
}

test "a server that goes on failing is given a minute, and less than three" {
  refusal = Refusal {
    busy: :unavailable,
    pace: each(:instant, :crawling),
    retry_after: each(RetryAfter.all),
  }

  check_fates([Fate.answered] + List.filled(120, Fate.refused(refusal)), each(true, false))
}

test "a server that still gives first pages isn't given up on" {
  check_fates(List.filled(30, Fate.hung_after_a_page) + [Fate.answered], each(true, false))
}
