import ./dated { Timeline }
import ./moments { second }

fn mount(parent: Str, start: Int) -> Mount {
  value = Mounting { parent, pose: Pose { x: 0.0, y: 0.0, heading: 0 } }
  Mount { id: "{parent}-{start}", value, valid_from: second(start), valid_until: none }
}

fn rig(mast: History<Mounting>) -> Rig {
  Rig {
    moving: Map.of_pairs([("camera", "mast"), ("base", "map")]),
    fixed: Map.of_pairs([("mast", mast)]),
  }
}

fn Rig.parents(self, start: Str, at: Int) -> List<Text> {
  @chain(start, second(at)).map(link => link.parent)
}

test "the chain changes when a part is mounted somewhere else" {
  moved = rig(:known(Timeline([mount("base", 10), mount("map", 20)])))
  expect moved.parents("camera", 19) == ["mast", "base", "map"]
  expect moved.parents("camera", 20) == ["mast", "map"]
}

test "the map needs no links" {
  expect rig(:known(Timeline([]))).parents("map", 0).is_empty()
}

test "the link without a calibration is named" {
  expect rig(:known(Timeline([mount("base", 10)]))).parents("camera", 9) fails BrokenLink {
    frame: "mast",
    parent: none,
    fault: :calibration(:none_begun),
  }
}

test "a history that couldn't be fetched only breaks the chains that need it" {
  expect rig(:unavailable("down")).parents("camera", 9) fails BrokenLink {
    frame: "mast",
    fault: :calibration(:unavailable("down")),
    ..,
  }

  expect rig(:unavailable("down")).parents("base", 9) == ["map"]
}

test "a chain that goes in a circle is broken where it closes" {
  expect rig(:known(Timeline([mount(each("camera", "mast"), 0)])))
    .parents("camera", 9) fails BrokenLink { frame: "mast", fault: :circular, .. }
}
