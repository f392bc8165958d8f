// Where sightings are placed, and why some aren't.
import server/scenarios { Peers, run_command }
import ../fake_lab { Lab, Records, Seen }
import ../main { in_lab }
import ../moments { ms }
import ./fixtures { ahead, cart, cart_time, drive, from_cart, mounted, still }
import ./harness { gist, routes_asked }

with scenarios
with Peers = Lab.new()

test "sightings are placed with the calibration of their own time" {
  in_lab(drive([ahead("late", 1100), ahead("early", 100)]), () => {
    result = run_command("r1")
    expect gist(result) == ["late 10 3.85", "early 10 2.6"]
    expect result.exit_code == 0 and result.stderr == "sightmap: 2 placed, 0 rejected\n"
  })
}

test "each sighting that can't be placed is explained" {
  sightings = [
    ahead("a", -100),
    ahead("b", 2100),
    ahead("c", 2500),
    ahead("d", 3100),
    ahead("e", 4100),
    ahead("f", 100, "lidar"),
  ]
  in_lab(drive(sightings), () => {
    result = run_command("r1")
    expect gist(result) == [
      "a no_calibration mast",
      "b reset base",
      "c gap base",
      "d 10 5.85",
      "e gap camera",
      "f no_calibration lidar",
    ]
    expect result.exit_code == 1 and result.stderr == "sightmap: 1 placed, 5 rejected\n"
  })
}

test "a part that was moved to another fixed frame is placed through that frame" {
  records = Records {
    sightings: [ahead("a", 50, "lidar"), ahead("b", 150, "lidar"), ahead("c", 250, "lidar")],
    mounts: [
      mounted("lidar", "map", 0, 1.0),
      mounted("lidar", "shelf", 100, 1.0),
      mounted("lidar", "base", 200, 1.0),
      mounted("shelf", "wall", 0, 10.0),
      mounted("wall", "map", 0, 100.0),
    ],
    samples: [still(ms(250))],
  }

  in_lab(records, () => {
    expect gist(run_command("r1")) == ["a 3 0", "b 113 0", "c 3 0"]
  })
}

test "a moving frame's calibrations are ignored, and aren't asked for" {
  var records = cart([from_cart("a", 3000)])
  records.moving["cam"] = "base"
  for i in 0..=100 { records.samples.push(("cam", still(cart_time(i * 100)).1)) }
  in_lab(records, () => {
    result = run_command("r1")
    expect gist(result) == ["a 3 0"] and result.exit_code == 0
    expect not routes_asked().has("mounts")
  })
}

test "a position that's too large is rejected at the link that made it so" {
  records = Records {
    sightings: [ahead("a", 0, "lidar")],
    mounts: [
      mounted("lidar", "shelf", 0, 1e308),
      mounted("shelf", "wall", 0, 1e308),
      mounted("wall", "map", 0, 0.0),
    ],
  }

  in_lab(records, () => { expect gist(run_command("r1")) == ["a overflow shelf"] })
}

test "a bad or disputed record has its line, and counts as rejected" {
  (bad, reason) = each<(List<Seen>, Text)>(
    ([ahead("b", 0, "")], "unreadable_sighting"),
    ([ahead("b", 0, "map"), ahead("b", 1, "map")], "conflicting_sightings"),
  )
  in_lab(drive(bad + [ahead("a", 0, "map")]), () => {
    result = run_command("r1")
    expect gist(result) == ["b {reason}", "a 2 0"]
    expect result.exit_code == 1 and result.stderr == "sightmap: 1 placed, 1 rejected\n"
  })
}

test "a run with no sightings has an empty report" {
  in_lab(drive([]), () => {
    result = run_command("r1")
    expect result.exit_code == 0 and result.stdout == ""
  })
}
