// The reports of random runs are compared with those of src/model.tests.
import json { Json }
import server/scenarios { Peers, run_command }
import ../fake_lab { Lab, Seen }
import ../main { in_lab }
import ../model { Asked, Expected, Used }
import ../moments { ms }
import ./fixtures { GridPoint, with_period }

with scenarios
with Peers = Lab.new()

data NamedLink is Json { frame: Text, parent: Text? }
data Corrected is Json { seen: Moment?, clock: Text? }

fn check_line(text: Str, seen: Seen, expected: Expected) {
  line = json.parse(text)
  if seen.id == "" {
    expect line.at("record").text() == json.encode(seen)
  } else {
    expect line.at("id").text() == seen.id
  }

  expect line.at("status").text()
    == if expected is :position(_, _, _) { "placed" } else { "rejected" }
  match expected {
    :position(x, y, chain) => {
      expect (line.at("x").float() - x).hypot(line.at("y").float() - y) < 2e-6
      expect line.at("chain").decode<List<Used>>() == chain
    }
    :broken(broken) => {
      expect line.at("link").decode<NamedLink>()
        == NamedLink { frame: broken.frame, parent: broken.parent }
      expect line.at("reason").text() == broken.reason
    }
    :bad_record(reason) => expect line.at("reason").text() == reason
  }
}

fn check_against_model(seed: u64, asked: Asked) {
  records = model.random_records(seed)
  sightings = model.listed(records)
  listed = sightings.filter(seen => not model.is_left_out(records, seen, asked))
  has_period = asked.since is not none or asked.until is not none
  ending = if has_period { ", {sightings.size - listed.size} left out" } else { "" }
  expected = listed.map(seen => model.expected(records, seen, asked))
  placed = expected.count(each => each is :position(_, _, _))
  in_lab(records, () => {
    result = run_command(asked.command_line())
    lines = result.stdout.lines()
    expect lines.size == listed.size
    for i, seen in listed {
      check_line(lines[i], seen, expected[i])
      correction = model.correction(records, seen, asked)
      expect json.decode<Corrected>(lines[i])
        == Corrected { seen: correction.map(made => made.0), clock: correction.map(made => made.1) }
    }

    expect result.stderr == "sightmap: {placed} placed, {listed.size - placed} rejected{ending}\n"
    expect result.exit_code == if placed == listed.size { 0 } else { 1 }
  })
}

test "the report agrees with a plain model" (seed: u64, is_strict: Bool) {
  check_against_model(seed, Asked { max_gap: if is_strict { 300ms } else { 500ms } })
}

type Tenths = Int where 1 <= it <= 12

test "the report agrees with the model when links have their own limits and clocks" (
  seed: u64,
  usual: Tenths,
  camera: Tenths?,
  base: Tenths?,
  clocks: Bool,
) {
  var asked = Asked { max_gap: usual * 100ms, clocks }
  if camera is some(tenths) { asked.own_gaps["camera"] = tenths * 100ms }
  if base is some(tenths) { asked.own_gaps["base"] = tenths * 100ms }
  check_against_model(seed, asked)
}

test "the report of any period agrees with the model" (
  seed: u64,
  clocks: Bool,
  one: GridPoint?,
  other: GridPoint?,
) {
  check_against_model(seed, with_period(clocks, one, other))
}

test "the report agrees with the model on the runs that are known to have every reason" {
  check_against_model(u64(each(0..20)), Asked {})
}

test "the report agrees with the model on the runs that are known to have every fault of a clock" {
  check_against_model(u64(each(0..40)), Asked { clocks: true })
}

test "a period agrees with the model on the runs that are known to have every fault of a clock" {
  check_against_model(u64(each(0..40)), Asked { clocks: true, since: ms(3000), until: ms(7000) })
}
