// What --since and --until leave out.
import json
import time
import server/scenarios { CommandResult, FakeResponse, Peers, run_command }
import ../fake_lab { Lab, Records, Trouble }
import ../main { in_lab }
import ../model { Asked }
import ./fixtures { GridPoint, cart, cart_time, early_cart, from_cart, since, until, with_period }
import ./harness { Times, chains, corrected, gist, routes_asked, run_on, times }

with scenarios
with Peers = Lab.new()

fn shuffled_cart() -> Records {
  cart([from_cart("a", 3000), from_cart("b", 1000), from_cart("c", 6000), from_cart("d", 2000)])
}

test "only the period's sightings have lines, in the log's order, and the rest are counted" {
  (options, lines, counts) = each<(Text, List<Text>, Text)>(
    ("{since(2000)} {until(6000)}", ["a 4 0", "d 3 0"], "2 placed, 0 rejected, 2 left out"),
    (since(6000), ["c 8 0"], "1 placed, 0 rejected, 3 left out"),
    (until(7000), ["a 4 0", "b 2 0", "c 8 0", "d 3 0"], "4 placed, 0 rejected, 0 left out"),
  )
  in_lab(shuffled_cart(), () => {
    result = run_command("r1 {options}")
    expect gist(result) == lines and result.exit_code == 0
    expect result.stderr == "sightmap: {counts}\n"
  })
}

test "a rejection in the period exits with 1" {
  in_lab(cart([from_cart("a", 2050), from_cart("b", 12_000)]), () => {
    result = run_command("r1 {since(11_000)}")
    expect gist(result) == ["b gap base"] and result.exit_code == 1
    expect result.stderr == "sightmap: 0 placed, 1 rejected, 1 left out\n"
  })
}

test "the period goes by the true instant with --clocks, and by the stamp without" {
  in_lab(early_cart([from_cart("a", 2020), from_cart("b", 3020)]), () => {
    result = run_command("r1 {since(2000)} {until(3000)} --clocks")
    expect gist(result) == ["b 3.98 0"] and times(result) == [corrected(3020, 2980)]
    expect gist(run_command("r1 {since(2000)} {until(3000)}")) == ["a 3.02 0"]
  })
}

test "the last --since and the last --until win" {
  in_lab(shuffled_cart(), () => {
    earlier = each("{since(9000)} {until(0)}", "{since(0)} {until(9000)}")
    expect gist(run_command("r1 {earlier} {until(6000)} {since(2000)}")) == ["a 4 0", "d 3 0"]
  })
}

test "a WHEN may be in any zone, and is cut to the microsecond" {
  (options, lines) = each<(Text, List<Text>)>(
    ("--since 2027-01-05T11:00:03.0000009+01:00", ["a 4 0", "c 8 0"]),
    ("--since 2027-01-05T10:00:03.000001Z", ["c 8 0"]),
    ("--until 2027-01-05T02:00:02.0000009-08:00", ["b 2 0"]),
    ("--since 9999-12-31T23:59:59-08:00", []),
  )
  in_lab(shuffled_cart(), () => { expect gist(run_command("r1 {options}")) == lines })
}

test "a period's lines are the whole run's, less those that say they were seen outside it" (
  seed: u64,
  clocks: Bool,
  one: GridPoint?,
  other: GridPoint?,
) {
  asked = with_period(clocks, one, other)
  in_lab(model.random_records(seed), () => {
    whole = run_command(Asked { clocks }.command_line())
    expect run_command(asked.command_line()).stdout.lines() == whole.stdout.lines().filter(line => {
      if not line.contains(`"at":`) or line.contains("sightings clock") { return true }

      stamps = json.decode<Times>(line)
      at = stamps.seen else stamps.at
      (asked.since else at) <= at < (asked.until else at + 1s)
    })
  })
}

// ## Sightings whose true instant isn't known

test "a clock that can't be fetched isn't passed off as a sighting outside the period" {
  missing = Trouble { scope: :clock("cam", "sightings"), response: FakeResponse { status: 404 } }
  records = early_cart([from_cart("a", 3020), from_cart("b", 3020, "map")])
  in_lab(Records { ..records, troubles: [missing] }, () => {
    result = run_command("r1 {until(3000)} --clocks")
    expect gist(result) == ["a clock_unavailable cam"] and result.exit_code == 3
    expect result.stderr
      == "sightmap: 0 placed, 1 rejected, 1 of them because a server failed, 1 left out\n"
  })
}

test "an id with different records keeps its line, whichever of them are in the period" {
  in_lab(cart([from_cart("a", each(1000, 3000)), from_cart("a", each(1500, 3500))]), () => {
    result = run_command("r1 {since(2000)}")
    expect gist(result) == ["a conflicting_sightings"] and result.exit_code == 1
    expect result.stderr == "sightmap: 0 placed, 1 rejected, 0 left out\n"
  })
}

// ## What's fetched

test "a sighting may use samples from outside the period, but none is fetched for one left out" {
  in_lab(cart([from_cart("a", 2050), from_cart("b", 12_000)]), () => {
    result = run_command("r1 {since(2040)} {until(2060)}")
    expect gist(result) == ["a 3.05 0"] and result.exit_code == 0
    expect chains(result)[0][1].samples == (cart_time(2000), cart_time(2100))
    for call in Peers.calls.filter(each => each.route[1] == "motion") {
      expect time.parse(call.query["to"]) is some(end) and end <= cart_time(3000)
    }
  })
}

test "a period with no sightings has an empty report, and needs no mounts or motion" {
  in_lab(cart([from_cart("a", 2050), from_cart("b", 12_000)]), () => {
    expect run_command("r1 {since(20_000)}")
      == CommandResult { exit_code: 0, stderr: "sightmap: 0 placed, 0 rejected, 2 left out\n" }
    expect routes_asked() == ["rig", "sightings"]
  })
}

// The calls so far for mounts, motion and motion clocks.
fn calls_for_links() -> List<Text> {
  calls = Peers.calls.filter(call => {
    call.query.has("frame") and call.query.get("stamps") != "sightings"
  })

  calls.map(call => "{call.route[1]} {call.query}").sorted()
}

test "a period asks about links just what a log without the other sightings would" (
  seed: u64,
  clocks: Bool,
  one: GridPoint?,
  other: GridPoint?,
) {
  (records, asked) = (model.random_records(seed), with_period(clocks, one, other))
  sightings = records.sightings.filter(seen => not model.is_left_out(records, seen, asked))
  in_lab(records, () => {
    _ = run_command(asked.command_line())
    calls = calls_for_links()
    _ = run_on(Records { ..records, sightings }, Asked { clocks }.command_line())
    expect calls == calls_for_links()
  })
}

test "motion that can't be fetched outside the period costs nothing" {
  bad = Trouble {
    scope: :stretch(cart_time(3600), cart_time(10_000)),
    response: FakeResponse { status: 500 },
  }

  records = cart([from_cart("a", 3000), from_cart("b", 3500)])
  in_lab(Records { ..records, troubles: [bad] }, () => {
    expect run_command("r1").exit_code == 3
    result = run_command("r1 {until(3500)}")
    expect gist(result) == ["a 4 0"] and result.exit_code == 0
  })
}

test "a bad sample between two sightings costs both, unless the period leaves one out" {
  records = cart([from_cart("a", 1000), from_cart("b", 9000)])
  in_lab(records.rewritten("motion", `"x":5,`, `"x":null,`), () => {
    whole = run_command("r1")
    expect gist(whole) == ["a motion_unavailable base", "b motion_unavailable base"]
    expect whole.stdout.count(`"link":{"frame":"base","parent":"map"}`) == 2
    expect whole.exit_code == 3

    early = run_command("r1 {until(5000)}")
    expect gist(early) == ["a 2 0"] and early.exit_code == 0
    expect early.stderr == "sightmap: 1 placed, 0 rejected, 1 left out\n"
  })
}
