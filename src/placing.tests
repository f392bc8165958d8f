import ./chain { Mount, Mounting }
import ./dated { Timeline }
import ./fault { Fault }
import ./fetched { Fetched }
import ./gaps { Limits }
import ./moments { ms }
import ./motion { Sample, Track }
import ./recording { Stretch }
import ./windows { Window }

fn posed(x: F64, y: F64, degrees: Int) -> Pose { Pose { x, y, heading: degrees * 1_000_000 } }

fn moves(start: Pose, end: Pose, end_epoch: Int = 0) -> Fetched<Track> {
  :known(Track([
    Sample { at: ms(0), pose: start, epoch: 0 },
    Sample { at: ms(100), pose: end, epoch: end_epoch },
  ]))
}

// The mast is half a metre ahead of the base's centre.
fn lab_rig() -> Rig {
  mast = Mount {
    id: "m1",
    value: Mounting { parent: "base", pose: posed(0.5, 0.0, 0) },
    valid_from: ms(0),
    valid_until: none,
  }

  Rig {
    moving: Map.of_pairs([("camera", "mast"), ("base", "map")]),
    fixed: Map.of_pairs([("mast", :known(Timeline([mast])))]),
  }
}

// Halfway through, the camera looks to the base's left.
fn with_base(base: Fetched<Track>) -> Recording {
  window = Window { first: ms(0), last: ms(100) }
  camera = moves(posed(0.0, 0.0, 80), posed(0.0, 0.0, 100))
  Recording {
    limits: Limits {},
    clocks: :trusted,
    stretches: Map.of_pairs([
      ("camera", [Stretch { window, samples: camera }]),
      ("base", [Stretch { window, samples: base }]),
    ]),
  }
}

fn ahead(frame: Str, at_ms: Int) -> Sighting {
  Sighting { at: ms(at_ms), frame, point: Point { x: 2.0, y: 0.0 }, label: none }
}

fn observed(frame: Str, at_ms: Int) -> Observation { timing.corrected(ahead(frame, at_ms), none) }

test "a sighting is carried from the camera over the mast and the base to the map" {
  northward = moves(posed(10.0, 4.0, 90), posed(10.0, 6.0, 90))
  placement = place(observed("camera", 50), lab_rig(), with_base(northward))
  expect placement.point.x.is_near(8.0, 1e-12) and placement.point.y.is_near(5.5, 1e-12)
  expect placement.steps.map(step => step.source)
    == [:samples(ms(0), ms(100), none), :calibration("m1"), :samples(ms(0), ms(100), none)]
}

test "the broken link is named, even at the far end of the chain" {
  (base, fault) = each<(Fetched<Track>, Fault)>(
    (moves(posed(0.0, 0.0, 0), posed(1.0, 0.0, 0), 1), :reset(ms(0), ms(100))),
    (moves(posed(-1e308, 0.0, 0), posed(1e308, 0.0, 0)), :overflow),
    (:unavailable("down"), :motion_unavailable("down")),
  )
  broken = BrokenLink { frame: "base", parent: "map", fault }
  expect judge(:id("a"), :seen(ahead("camera", 50)), :trusted, lab_rig(), with_base(base)).outcome
    == :rejected(ahead("camera", 50), broken)
}

test "motion is only needed for the moving links of whole chains" {
  needed =
    instants_needed([observed("camera", -1), observed("camera", 5), observed("mast", 7)], lab_rig())
  expect needed == Map.of_pairs([("camera", [ms(5)]), ("base", [ms(5), ms(7)])])
}

test "entries that can't be placed keep their places" {
  var roll = Roll()
  roll.add(:record("7"), :unreadable("not an object"))
  roll.add(:id("a"), :seen(ahead("map", 0)))
  verdicts = place_all(roll, :trusted, lab_rig(), with_base(:unavailable("down")))
  expect verdicts.map(verdict => verdict.outcome) is [:unreadable(_), :placed(_, _)]
}
