// Names, ids and cursors that are empty, have the wrong type or have half a surrogate pair.
import json
import server/scenarios { Behavior, Peers, run_command, set_peer_behavior }
import ../fake_lab { Lab, Records, Rewrite }
import ../main { in_lab }
import ./fixtures { ahead, drive, early_cart, from_cart, mounted }
import ./harness { gist, run_on }

with scenarios
with Peers = Lab.new()

test "a frame whose name has half a surrogate pair isn't taken for another" {
  (route, lines) = each<(Text, List<Text>)>(
    ("sightings", ["a unreadable_sighting", "b 103 0", "c 102 0"]),
    ("mounts", ["a 12 0", "b calibration_unavailable lidar", "c 102 0"]),
  )
  records = Records {
    sightings: [ahead("a", 0, "shelf"), ahead("b", 0, "lidar"), ahead("c", 0, "shelf\u{fffd}")],
    mounts: [
      mounted("lidar", if route == "mounts" { "wall" } else { "shelf\u{fffd}" }, 0, 1.0),
      mounted("shelf", "map", 0, 10.0),
      mounted("shelf\u{fffd}", "map", 0, 100.0),
    ],
    rewrite: Rewrite {
      route,
      original: if route == "mounts" { `"wall"` } else { `"shelf"` },
      replacement: `"shelf\ud800"`,
    },
  }

  in_lab(records, () => { expect gist(run_command("r1")) == lines })
}

// The exit code and each line's reason, when the route's answers have that JSON in place of a name.
fn outcome_with(route: Str, name: Str, replacement: Str) -> (Int, List<Text?>) {
  records = drive([ahead("a", 100), ahead("b", 100, "base")])
  result = run_on(records.rewritten(route, json.quote(name), replacement))
  (result.exit_code, result.stdout.lines().map(line => json.parse(line).at("reason").opt_text()))
}

test "wherever a server sends a name, one with half a surrogate pair fares as one that isn't text" {
  route = each("rig", "sightings", "motion", "mounts")

  // These are all of the drive's names, and the first cursor of its motion.
  name = each("rover", "camera", "mast", "base", "map", "a", "m1", "2")
  damaged = each("\"{name}\\ud83d\"", "\"\\ude00{name}\"")
  in_lab(Records {}, () => {
    expect outcome_with(route, name, damaged) == outcome_with(route, name, "7")
  })
}

test "wherever a server sends a name, an empty one fares as one that isn't text" {
  route = each("rig", "sightings", "mounts")
  name = each("rover", "camera", "mast", "base", "map", "a", "m1")
  in_lab(Records {}, () => {
    expect outcome_with(route, name, `""`) == outcome_with(route, name, "7")
  })
}

test "a clock's id is a name, as a calibration's is" {
  rewrite = Rewrite { route: "clocks", original: `"c1"`, replacement: each(`""`, "7", `"c\ud800"`) }
  in_lab(Records { ..early_cart([from_cart("a", 2090)]), rewrite }, () => {
    expect gist(run_command("r1 --clocks")) == ["a clock_unavailable cam"]
  })
}

// ## What the user is told

test "a number for an id is told that it must be a string" {
  (route, id, reason) = each<(Text, Text, Text)>(
    ("sightings", `"a"`, "unreadable_sighting"),
    ("mounts", `"m1"`, "calibration_unavailable"),
  )
  in_lab(Records {}, () => {
    line = json.parse(run_on(drive([ahead("a", 100)]).rewritten(route, id, "12")).stdout)
    expect line.at("reason").text() == reason
    expect line.at("explanation").text().ends_with(`id": must be a string`)
  })
}

test "a number for a cursor is told that it must be a string" {
  in_lab(Records {}, () => {
    result = run_on(drive([ahead("a", 100)]).rewritten("sightings", `"next":null`, `"next":2`))
    expect result.exit_code == 4 and result.stderr.ends_with("\"next\": must be a string\n")
  })
}

test "half a surrogate pair in a sighting's frame is called that" {
  in_lab(Records {}, () => {
    line = json.parse(
      run_on(drive([ahead("a", 100)]).rewritten("sightings", `"camera"`, `"c\ud800"`)).stdout
    )
    expect line.at("reason").text() == "unreadable_sighting"
    expect line.at("explanation").text().contains("surrogate")
  })
}

// Each place where a server sends a name or a cursor, and what one of them is on the drive.
table Place      | route: Str  | field: Str | name: Str {
  robot          | "rig"       | "robot"    | "rover"
  moving_parent  | "rig"       | "base"     | "map"
  sighting_id    | "sightings" | "id"       | "a"
  sighted_frame  | "sightings" | "frame"    | "camera"
  calibration_id | "mounts"    | "id"       | "m1"
  fixed_parent   | "mounts"    | "parent"   | "base"
  cursor         | "motion"    | "next"     | "2"
}

// What the user is told when that JSON is in the name's place.
fn Place.complaint(self, replacement: Str) -> Text {
  key = "{json.quote(@field)}:"
  result =
    run_on(drive([ahead("a", 100)]).rewritten(@route, key + json.quote(@name), key + replacement))
  if result.exit_code == 4 { return result.stderr }
  json.parse(result.stdout).at("explanation").text()
}

test "wherever a name or a cursor has the wrong type, its field is told to be a string" {
  place = each(Place.all)
  value = each("7", "-1.5", "true", "null", `["a"]`, `{"a":"b"}`)
  if place is :cursor and value == "null" { return }  // That ends a list.

  in_lab(Records {}, () => {
    complaint = place.complaint(value)
    expect complaint.contains("{place.field}\"") and complaint.contains("must be a string")
    expect not complaint.contains("surrogate")
  })
}

test "wherever a name or a cursor has half a surrogate pair, its field is told just that" {
  place = each(Place.all)
  in_lab(Records {}, () => {
    complaint = place.complaint(each(`"c\ud800"`, `"\ude00c"`))
    expect complaint.contains("{place.field}\"") and complaint.contains("surrogate")
    expect not complaint.contains("must be a string") and not complaint.contains("wrong form")
  })
}

// What standard error says of a rig with these moving frames, which has to be unreadable.
fn complaint_about_moving(moving: Str) -> Text {
  set_peer_behavior("log", Behavior {
    path: "/rig",
    body: `{"robot":"rover","moving":` + "{moving}}",
  })

  result = run_command("r1")
  expect result.exit_code == 4 and result.stdout == ""
  result.stderr
}

test "a rig with an empty parent is unreadable, and the message names its frame" {
  in_lab(drive([ahead("a", 100, "base")]), () => {
    complaint = complaint_about_moving(each(`{"base":""}`, `{"camera":"mast","base":""}`))
    expect complaint.contains(`"base"`) and complaint.contains("empty")
    expect not complaint.contains("camera")
  })
}

test "a rig with an empty name for a moving frame is unreadable" {
  in_lab(drive([ahead("a", 100, "base")]), () => {
    expect complaint_about_moving(`{"base":"map","":"base"}`).contains("empty")
  })
}

test "moving frames that can't be read are blamed on a surrogate pair only if they have half of one" {
  moving = each("7", "null", `["base"]`, `{"base":"map","base":"map"}`, `{"b\ud800":"map"}`)
  in_lab(Records {}, () => {
    complaint = complaint_about_moving(moving)
    expect complaint.contains("moving") and complaint.contains("surrogate") == moving.has('\\')
  })
}
