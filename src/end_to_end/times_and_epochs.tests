// Times at the ends of the calendar and in leap seconds, and epochs of every size.
import json
import time
import server/scenarios { Behavior, Peers, run_command, set_peer_behavior }
import ../fake_lab { Lab, Records, Rewrite, Seen }
import ../main { in_lab }
import ../moments { ms }
import ./fixtures { ahead, cart, cart_time, early_cart, from_cart, mounted, still }
import ./harness { gist, run_on }

with scenarios
with Peers = Lab.new()

// The fake log server panics at a time that isn't RFC 3339.
test "whatever a sighting's time and the limit on gaps, times are sent and printed as RFC 3339" {
  written = each(
    "0000-01-01T00:00:00+00:01",
    "0000-01-01T00:00:00Z",
    "0001-01-01T00:00:00Z",
    "2027-01-05T10:00:00-08:00",
    "9999-12-31T23:59:59.999999Z",
    "9999-12-31T23:59:59-00:01",
  )
  max_gap = each(1us, 500ms, 10_000h, 99_999_999h)

  // This is none if the offset takes the time out of the years 0000 to 9999.
  at = time.parse(written)
  records = Records {
    sightings: [ahead("a", 0, "base")],
    samples: [still(at else ms(0))],
    rewrite: Rewrite { route: "sightings", original: "{ms(0)}", replacement: written },
  }

  in_lab(records, () => {
    result = run_command("r1 --max-gap {max_gap}")
    expect gist(result) == [if at is none { "a unreadable_sighting" } else { "a 2 0" }]
    expect json.parse(result.stdout).at("at").opt_text() == at.map(known => time.format(known))
  })
}

test "a calibration may be dated beyond the years 0000 to 9999, as servers mark no limit" {
  rewrite = Rewrite {
    route: "mounts",
    original: "\"{ms(0)}\"",
    replacement: `"0000-01-01T00:00:00+01:00","valid_until":"9999-12-31T23:59:59-08:00"`,
  }

  mounts = [mounted("lidar", "map", 0, 1.0)]
  in_lab(Records { sightings: [ahead("a", 0, "lidar")], mounts, rewrite }, () => {
    expect gist(run_command("r1")) == ["a 3 0"]
  })
}

test "a sample in a leap second isn't taken for one in the next second" {
  items = [
    `{"at":"2016-12-31T23:59:60.5Z","x":0.5,"y":0,"degrees":0,"epoch":0}`,
    `{"at":"2017-01-01T00:00:00.4Z","x":1.4,"y":0,"degrees":0,"epoch":0}`,
    `{"at":"2017-01-01T00:00:00.6Z","x":1.6,"y":0,"degrees":0,"epoch":0}`,
  ]
  at = time.parse("2017-01-01T00:00:00.5Z") else panic("it's a time")
  in_lab(cart([Seen { ..from_cart("a", 0, "base"), at }]), () => {
    set_peer_behavior("log", Behavior { path: "/motion", body: "\{\"items\":[{items.join(",")}]}" })
    result = run_command("r1")
    expect gist(result) == ["a motion_unavailable base"] and result.exit_code == 3
    expect result.stdout.contains(`"link":{"frame":"base","parent":"map"}`)
  })
}

test "a sighting in a leap second is unreadable, and costs no other" {
  rewrite = Rewrite {
    route: "sightings",
    original: "{cart_time(1000)}",
    replacement: "2016-12-31T23:59:60.5Z",
  }

  in_lab(Records { ..cart([from_cart("a", 1000), from_cart("b", 3000)]), rewrite }, () => {
    result = run_command("r1")
    expect gist(result) == ["a unreadable_sighting", "b 4 0"] and result.exit_code == 1
  })
}

// Each place where the program is given a time, and which one `with_time` puts there.
table TimePlace | route: Str  | at_ms: Int | option: Str {
  sighting      | "sightings" | 3001       | ""
  sample        | "motion"    | 2800       | ""
  mount_start   | "mounts"    | 0          | ""
  mount_end     | "mounts"    | 9001       | ""
  clock_start   | "clocks"    | 0          | ""
  clock_end     | "clocks"    | 9001       | ""
  period_start  | ""          | 0          | "--since"
  period_end    | ""          | 0          | "--until"
}

// The exit code and the report's gist, when that text is in the time's place.
fn TimePlace.with_time(self, text: Str) -> (Int, List<Text>) {
  var records = early_cart([from_cart("a", 3001)])
  records.mounts[0].1.valid_until = cart_time(9001)
  records.sighting_clocks[0].1.valid_until = cart_time(9001)
  option = if @option == "" { "" } else { " {@option} {text}" }
  result = run_on(records.rewritten(@route, "{cart_time(@at_ms)}", text), "r1 --clocks{option}")
  (result.exit_code, gist(result))
}

type Year = Int where 1 <= it <= 9998
type ZoneMinutes = Int where -1440 < it < 1440

test "wherever a time comes, one in a leap second fares as one that isn't a time" (
  year: Year,
  is_june: Bool,
  zone: ZoneMinutes,
  fraction: u32?,
) {
  place = each(TimePlace.all)
  day = if is_june { "06-30" } else { "12-31" }
  minute = time.parse("{year.zero_pad(4)}-{day}T23:59:00Z") else panic("it's a time")
  start = "{minute + zone * 1m}"[..17]
  sign = if zone < 0 { "-" } else { "+" }
  end = (fraction.map(digits => ".{digits}") else "")
    + "{sign}{(zone.abs() / 60).zero_pad(2)}:{(zone.abs() % 60).zero_pad(2)}"

  in_lab(Records {}, () => {
    unreadable = place.with_time("yesterday")
    expect place.with_time("{start}60{end}") == unreadable
    expect place.with_time("{start}59{end}") != unreadable
  })
}

test "an epoch may be as large as 64 bits can hold, and no larger" {
  (before, after, line, exit_code) = each<(Text, Text, Text, Int)>(
    ("9223372036854775808", "9223372036854775808", "a 4.05 0", 0),
    ("18446744073709551615", "18446744073709551615", "a 4.05 0", 0),
    ("18446744073709551614", "18446744073709551615", "a reset base", 1),
    ("-1", "18446744073709551615", "a reset base", 1),
    ("18446744073709551616", "18446744073709551616", "a motion_unavailable base", 3),
  )
  items = List.filled_by(101, i => {
    (x, epoch) = (F64(i) / 10.0, if i <= 30 { before } else { after })
    "\{\"at\":\"{cart_time(i * 100)}\",\"x\":{x},\"y\":0,\"degrees\":0,\"epoch\":{epoch}}"
  })

  in_lab(cart([from_cart("a", 3050)]), () => {
    set_peer_behavior("log", Behavior { path: "/motion", body: "\{\"items\":[{items.join(",")}]}" })
    result = run_command("r1")
    expect gist(result) == [line] and result.exit_code == exit_code
  })
}
