// These tests run the real main against fakes of the two servers.
import json
import server/scenarios { CommandResult, Peers, peer_address, run_command }
import ./fake_lab { Lab, Measured, Records, Sampled, Seen }

with scenarios
with Peers = Lab.new()

fn ms(count: Int) -> Moment { Moment.from_ms(count) }

fn in_lab(records: Records, story: fn()) {
  Peers.load(records)
  variables: [Str] = [
    "LOG_URL={peer_address("log")}",
    "CALIBRATION_URL={peer_address("calibration")}",
  ]
  scenarios.run(main, autostart: false, settings: variables, story)
}

// Each line of the report, as "id x y" or "id reason link".
fn gist(result: CommandResult) -> List<Text> {
  result.stdout.lines().map(text => {
    line = json.parse(text)
    id = line.at("id").text()
    if line.at("status").text() == "placed" {
      return "{id} {line.at("x").float()} {line.at("y").float()}"
    }

    "{id} {line.at("reason").text()} {line.at("link").at("frame").text()}"
  })
}

fn ahead(id: Str, at_ms: Int, frame: Str = "camera") -> Seen {
  Seen { id, at: ms(at_ms), frame, x: 2.0, y: 0.0 }
}

// The base faces north and drives north at 1 m/s, while the camera swings through straight ahead.
// The mast is moved forward at 1 s. The base is reset after 2 s, and logs nothing from 2.2 to 3 s.
fn drive(sightings: [Seen]) -> Records {
  var records = Records { sightings: copy sightings }
  for i in 0..=20 {
    at = ms(i * 200)
    degrees = if i % 2 == 0 { 350.0 } else { 10.0 }
    records.samples.push(("camera", Sampled { at, x: 0.0, y: 0.0, degrees }))
    if 11 < i < 15 { continue }

    epoch = if i <= 10 { 0 } else { 1 }
    records.samples.push(("base", Sampled { at, x: 10.0, y: F64(i) * 0.2, degrees: 90.0, epoch }))
  }

  mast = Measured { id: "m1", parent: "base", valid_from: ms(0), x: 0.5, y: 0.0, degrees: 0.0 }
  records.mounts.push(("mast", mast))
  records.mounts.push(("mast", Measured { ..mast, id: "m2", valid_from: ms(1000), x: 0.75 }))
  records
}

test "sightings are placed with the calibration of their own time" {
  in_lab(drive([ahead("late", 1100), ahead("early", 100)]), () => {
    result = run_command("r1")
    expect gist(result) == ["late 10 3.85", "early 10 2.6"]
    expect result.exit_code == 0 and result.stderr == "sightmap: 2 placed, 0 rejected\n"
  })
}

test "each sighting that can't be placed is explained" {
  sightings = [
    ahead("a", -100),
    ahead("b", 2100),
    ahead("c", 2500),
    ahead("d", 3100),
    ahead("e", 4100),
    ahead("f", 100, "lidar"),
  ]
  in_lab(drive(sightings), () => {
    result = run_command("r1")
    expect gist(result) == [
      "a no_calibration mast",
      "b reset base",
      "c gap base",
      "d 10 5.85",
      "e gap camera",
      "f no_calibration lidar",
    ]
    expect result.exit_code == 1 and result.stderr == "sightmap: 1 placed, 5 rejected\n"
  })
}

test "--max-gap bridges a longer gap, but never a reset" {
  in_lab(drive([ahead("b", 2100), ahead("c", 2500)]), () => {
    expect gist(run_command("r1 --max-gap 800ms")) == ["b reset base", "c 10 5.25"]
  })
}

test "a run with no sightings has an empty report" {
  in_lab(drive([]), () => {
    result = run_command("r1")
    expect result.exit_code == 0 and result.stdout == ""
  })
}

test "a wrong command line or setting exits with 2" {
  in_lab(drive([]), () => {
    result = run_command(each("", "''", "r1 --max-gap 0s", "LOG_URL= r1", "CALIBRATION_URL=x r1"))
    expect result.exit_code == 2 and result.stdout == ""
  })
}
