// Runs the command inside `in_lab`, and reads what it printed and asked for.
import json { Json }
import server/scenarios { CommandResult, Peers, run_command }
import ../fake_lab { Lab, Records }
import ../model { Used }
import ./fixtures { cart_time }

with scenarios
with Peers = Lab.new()

// Inside `in_lab`, this runs the command on other records, and forgets the calls so far.
pub fn run_on(records: Records, command_line: Str = "r1") -> CommandResult {
  Peers.load(records)
  run_command(command_line)
}

// Each line of the report, as "id x y" or "id reason link".
pub fn gist(result: CommandResult) -> List<Text> {
  result.stdout.lines().map(text => {
    line = json.parse(text)
    id = line.at("id").text()
    if line.at("status").text() == "placed" {
      return "{id} {line.at("x").float()} {line.at("y").float()}"
    }

    reason = line.at("reason").text()
    if reason is "unreadable_sighting" | "conflicting_sightings" { return "{id} {reason}" }

    "{id} {reason} {line.at("link").at("frame").text()}"
  })
}

pub data Times is Json { at: Moment, seen: Moment?, clock: Text? }

pub fn times(result: CommandResult) -> List<Times> {
  result.stdout.lines().map(line => json.decode<Times>(line))
}

pub fn corrected(at_ms: Int, seen_ms: Int) -> Times {
  Times { at: cart_time(at_ms), seen: cart_time(seen_ms), clock: "c1" }
}

pub fn uncorrected(at_ms: Int) -> Times { Times { at: cart_time(at_ms), seen: none, clock: none } }

pub fn chains(result: CommandResult) -> List<List<Used>> {
  result.stdout.lines().map(line => json.parse(line).at("chain").decode<List<Used>>())
}

pub fn is_unasked(line: Str) -> Bool { line.contains("wasn't asked for") }

pub fn lacks_motion(line: Str) -> Bool {
  json.parse(line).at("reason").opt_text() == "motion_unavailable"
}

pub fn routes_asked() -> List<Text> { Peers.calls.map(call => call.route[1]) }
