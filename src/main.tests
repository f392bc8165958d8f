// The tests of the command line. Those of each other subject are in src/end_to_end/. They all run
// the real main by `in_lab`, which is here because no other file can name main.
import server/scenarios { Peers, peer_address, run_command }
import ./end_to_end/fixtures { drive, since, until }
import ./fake_lab { Lab, Records }

with scenarios
with Peers = Lab.new()

// Runs the story on a machine that has the real main, and whose two servers have these records.
pub fn in_lab(records: Records, story: fn()) {
  Peers.load(records)
  variables: [Str] = [
    "LOG_URL={peer_address("log")}",
    "CALIBRATION_URL={peer_address("calibration")}",
  ]
  scenarios.run(main, autostart: false, settings: variables, story)
}

test "a wrong command line or setting exits with 2" {
  in_lab(drive([]), () => {
    result = run_command(each("", "''", "r1 --max-gap 0s", "LOG_URL= r1", "CALIBRATION_URL=x r1"))
    expect result.exit_code == 2 and result.stdout == ""
  })
}

test "an empty name for the run is called that" {
  in_lab(Records {}, () => { expect run_command("''").stderr.contains("empty") })
}

test "the limits are read before the servers' addresses" {
  (options, complaint) = each<(Text, Text)>(
    ("--max-gap odom=1s --max-gap 50ms --clocks", "LOG_URL"),
    ("--max-gap a=b=1s --max-gap a=b=2s", "LOG_URL"),
    ("--max-gap odom=1.5ms", "LOG_URL"),
    ("--max-gap 1.5us", "max-gap"),
    ("--max-gap odom=0s", "max-gap"),
    ("--max-gap odom=5", "max-gap"),
    ("--max-gap =1s", "max-gap"),
    ("--max-gap odom= --max-gap odom=1s", "max-gap"),
  )
  in_lab(Records {}, () => {
    result = run_command("LOG_URL= patrol {options}")
    expect result.exit_code == 2 and result.stdout == "" and result.stderr.contains(complaint)
  })
}

test "the period is checked before the servers' addresses" {
  both: List<Text> = ["--since", "--until"]
  (options, named) = each<(Text, List<Text>)>(
    ("--since 2027-01-05T11:00:00+01:00 --until 2027-01-05T10:00:00.000001Z", ["LOG_URL"]),
    ("--since 10:00", ["--since"]),
    ("--until 2027-01-05T10:00:00", ["--until"]),
    ("--since 10:00 {since(0)}", ["--since"]),
    ("--until 2027-01-05 {until(0)}", ["--until"]),
    ("--since 2027-01-05T10:00:00Z --until 2027-01-05T11:00:00+01:00", both),
    ("--since 2027-01-05T10:00:00.0000001Z --until 2027-01-05T10:00:00.0000009Z", both),
    ("--since 2027-01-05T11:00:00.0000001+0100 --until 2027-01-05T10:00:00.0000009Z", both),
    ("{since(0)} {until(1000)} {since(2000)}", both),
    ("{since(7_200_000)} {until(3_600_000)} {since(0)}", ["LOG_URL"]),
    ("--since 2016-12-31T23:59:60Z", ["--since"]),
    ("--until 2017-01-01T00:59:60.5+01:00", ["--until"]),
    ("--since 2016-12-31T23:59:60Z --since 2027-01-05T10:00:00Z", ["--since"]),
    ("--since 2016-12-31T23:59:59.999999Z --until 2017-01-01T00:00:00Z", ["LOG_URL"]),
  )
  in_lab(Records {}, () => {
    result = run_command("LOG_URL= patrol {options}")
    expect result.exit_code == 2 and result.stdout == ""
    expect (both + ["LOG_URL"]).filter(name => result.stderr.contains(name)) == named
    expect result.stderr.contains("earlier") == (named == both)
  })
}

test "the help describes both ends of the period" {
  in_lab(Records {}, () => {
    help = run_command("--help").stdout
    expect help.contains("--since WHEN") and help.contains("--until WHEN")
  })
}
