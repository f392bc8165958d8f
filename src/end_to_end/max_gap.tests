// The longest gap to interpolate across, for all links or for one.
import server/scenarios { CommandResult, Peers, run_command }
import ../fake_lab { Lab, Records }
import ../main { in_lab }
import ../moments { ms }
import ./fixtures { ahead, cart_on_odom, drive, still }
import ./harness { gist }

with scenarios
with Peers = Lab.new()

test "without --max-gap, 500ms is bridged and a microsecond more isn't" {
  records = Records {
    sightings: [ahead("a", 250, "base"), ahead("b", 750, "base")],
    samples: [still(ms(0)), still(ms(500)), still(ms(1000) + 1us)],
  }

  in_lab(records, () => { expect gist(run_command("r1")) == ["a 2 0", "b gap base"] })
}

test "--max-gap bridges a longer gap, but never a reset" {
  in_lab(drive([ahead("b", 2100), ahead("c", 2500)]), () => {
    expect gist(run_command("r1 --max-gap 800ms")) == ["b reset base", "c 10 5.25"]
  })
}

test "a --max-gap of thousands of years bridges any gap" {
  in_lab(drive([ahead("c", 2500)]), () => {
    expect gist(run_command("r1 --max-gap 99999999h")) == ["c 10 5.25"]
  })
}

test "a slow link's limit doesn't bridge a fast link's dropout" {
  in_lab(cart_on_odom(), () => {
    result = run_command("r1 --max-gap odom=1s --max-gap 100ms")
    expect gist(result) == ["a 2.05 0", "b gap base"]
    expect result.stdout.contains(`"link":{"frame":"base","parent":"odom"}`)
    expect gist(run_command("r1 --max-gap 1s")) == ["a 2.05 0", "b 3.2 0"]
  })
}

test "a limit for a frame that doesn't move is refused by name" {
  frame = each("cam", "map", "oddom")
  in_lab(cart_on_odom(), () => {
    expect run_command("r1 --max-gap odom=1s --max-gap {frame}=1s") == CommandResult {
      exit_code: 2,
      stderr: "sightmap: --max-gap: {frame} isn't a moving frame in run r1\n",
    }
  })
}

test "a limit may be for a moving frame that no sighting needs" {
  in_lab(cart_on_odom(), () => {
    expect run_command("r1 --max-gap arm=1s") == run_command("r1")
  })
}
