// A failed request costs only the sightings that needed it, and never moves one.
import server/scenarios { Behavior, FakeResponse, Peers, run_command, set_peer, set_peer_behavior }
import ../../fake_lab { Lab, Records, Sampled, Scope, Trouble }
import ../../main { in_lab }
import ../../moments { ms }
import ../fixtures { ahead, drive, from_cart, mounted, skewed_cart, timed, two_clocks_each }
import ../harness { gist }

with scenarios
with Peers = Lab.new()

test "without the whole list of sightings there's no report" {
  in_lab(drive([ahead("a", 100)]), () => {
    set_peer_behavior(
      "log",
      each(
        Behavior { path: "/rig", response: :status(404) },
        Behavior { path: "/sightings", response: :stall },
        Behavior { path: "/sightings", body: "<html>" },
      ),
    )
    result = run_command("r1")
    expect result.exit_code == 4 and result.stdout == ""
    expect result.stderr.contains("can't read run r1 from the log server")
  })
}

test "the message for a run that can't be read names the field plainly" {
  in_lab(drive([]), () => {
    set_peer_behavior("log", Behavior { path: "/rig", body: `{"robot":"rover"}` })
    expect run_command("r1").stderr
      == "sightmap: can't read run r1 from the log server: "
        + "the answer can't be read: \"moving\": is needed\n"
  })
}

test "a failing calibration server costs only the sightings on fixed frames" {
  in_lab(drive([ahead("a", 100), ahead("b", 100, "base")]), () => {
    set_peer("calibration", each(:down, :stall, :status(404), :status(500)))
    result = run_command("r1")
    expect gist(result) == ["a calibration_unavailable mast", "b 10 2.1"]
    expect result.exit_code == 3
    expect result.stderr.ends_with("1 placed, 1 rejected, 1 of them because a server failed\n")
  })
}

test "motion that can't be fetched isn't called a gap" {
  in_lab(drive([ahead("a", 100), ahead("b", 100, "map")]), () => {
    set_peer_behavior(
      "log",
      each(
        Behavior { path: "/motion", response: :status(404) },
        Behavior { path: "/motion", response: :drop },
        Behavior { path: "/motion", body: `{"items":[{"at":"1970-01-01T00:00:00Z"}]}` },
      ),
    )
    result = run_command("r1")
    expect gist(result) == ["a motion_unavailable camera", "b 2 0"] and result.exit_code == 3
  })
}

test "among many requests for motion, each sighting gets its own, and a bad one costs no other" {
  bad = each(0, 7, 8, 19)
  var records = Records {}
  for i in 0..20 {
    records.sightings.push(ahead("s{i}", i * 60_000, "base"))
    x = if i == bad { F64.nan() } else { F64(i) }
    records.samples.push(("base", Sampled { at: ms(i * 60_000), x, y: 0.0, degrees: 0.0 }))
  }

  in_lab(records, () => {
    result = simulate(only: [], () => run_command("r1"))
    expect result.exit_code == 3
    expect gist(result) == List.filled_by(20, i => {
      if i == bad { "s{i} motion_unavailable base" } else { "s{i} {i + 2} 0" }
    })
  })
}

test "among many fixed frames, each gets its own history, and a bad one costs no other" {
  bad = each(0, 7, 8, 19)
  var records = Records {}
  for i in 0..20 {
    records.sightings.push(ahead("s{i}", 100, "f{i}"))
    records.mounts.push(mounted("f{i}", "map", 0, F64(i)))
  }

  // Skipping this one would leave the frame's older measurement in force.
  records.mounts.push(mounted("f{bad}", "map", 50, F64.nan()))
  in_lab(records, () => {
    result = simulate(only: [], () => run_command("r1"))
    expect result.exit_code == 3
    expect gist(result) == List.filled_by(20, i => {
      if i == bad { "s{i} calibration_unavailable f{i}" } else { "s{i} {i + 2} 0" }
    })
  })
}

test "among many clocks, each frame gets its own, and a bad one costs no other" {
  bad = each(0, 7, 8, 19)
  scope: Scope = :clock("f {bad}&", each("sightings", "motion"))
  troubles: List<Trouble> = [Trouble { scope, response: FakeResponse { status: 500 } }]
  in_lab(Records { ..two_clocks_each(20), troubles }, () => {
    result = simulate(only: [], () => run_command("r1 --clocks"))
    expect result.exit_code == 3
    expect gist(result) == List.filled_by(20, i => {
      if i == bad { "s{i} clock_unavailable f {i}&" } else { "s{i} {i} 0" }
    })
  })
}

// ## Under simulated faults

// Runs the command under simulated faults. With none, it prints `truth` and exits with 1.
fn check_under_faults(command_line: Str, truth: [Text]) {
  flakiness = each(0, 50)
  set_peer("log", :flaky(flakiness), optional: true)
  set_peer("calibration", :flaky(flakiness), optional: true)
  result = simulate(() => run_command(command_line))

  // The simulation ended it with SIGKILL or SIGTERM. It keeps no state that could be checked.
  if result.exit_code is 137 | 143 { return }

  if result.exit_code == 4 {
    expect result.stdout == ""
    return
  }

  if result.exit_code == 5 {
    expect result.stderr.contains(`the report was cut short: "standard output"`)
    return
  }

  lines = gist(result)
  expect lines.size == truth.size
  for i, line in lines {
    expect line == truth[i] or (line.contains("_unavailable ") and line[0] == truth[i][0])
  }

  expect result.exit_code == if lines == truth { 1 } else { 3 }
}

test "whatever fails, each sighting has its true line or one that blames a server" {
  in_lab(drive([ahead("a", 100), ahead("b", 2100), ahead("c", 3900), ahead("d", 1100)]), () => {
    check_under_faults("r1", ["a 10 2.6", "b reset base", "c 10 6.65", "d 10 3.85"])
  })
}

test "whatever fails, no clock is taken to be right" {
  var records = skewed_cart([from_cart("a", 2040), from_cart("b", 2090), from_cart("c", 2290)])

  // The measurement that matters is on the second page.
  for i in 1..=2 { records.motion_clocks.push(("base", timed("old{i}", -i, 0))) }
  records.motion_clocks.push(("base", timed("b2", 2060, 3_020_000)))
  in_lab(records, () => {
    check_under_faults("r1 --clocks", ["a 6 0", "b clock_change base", "c 6.27 0"])
  })
}
