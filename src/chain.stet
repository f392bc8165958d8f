// The links that led from a frame to the map at an instant.
import ./fault { BrokenLink, Fault }
import ./mounts { Mount }

pub const map_frame = "map"

pub type History = known(List<Mount>) | unavailable(why: Text)

// The frames that a run's sightings can lead to. `moving` has the parent of each one whose motion
// was logged.
pub data Rig { moving: Map<Text, Text>, fixed: Map<Text, History> }

// A moving link has no mount.
pub data Link { frame: Text, parent: Text, mount: Mount? }

pub spec fn Rig.knows(self, frame: Str) -> Bool {
  frame == map_frame or @moving.has(frame) or @fixed.has(frame)
}

// The frame has had that parent at some time.
pub spec fn Rig.has_parent(self, frame: Str, parent: Str) -> Bool {
  @moving.get(frame) == parent
    or (@fixed.get(frame) is some(:known(history))
      and any mount in history { mount.parent == parent })
}

// No chain from a frame that it knows can lead to one that it doesn't.
pub spec fn Rig.is_closed(self) -> Bool {
  every frame: Text, parent: Text {
    if @has_parent(frame, parent) { @knows(parent) }
  }
}

// The link is the one that the servers' records give its frame at that instant.
pub spec fn Rig.had(self, link: Link, at: Moment) -> Bool {
  if link.mount is some(mount) {
    not @moving.has(link.frame)
      and link.parent == mount.parent
      and @fixed.get(link.frame) is some(:known(history))
      and history.has(mount)
      and mount.covers(at)
      and mount.is_latest(history, at)
  } else {
    @moving.get(link.frame) == link.parent
  }
}

// Each link begins where the one before it ended.
pub spec fn leads(links: [Link], start: Str, end: Str) -> Bool {
  if links.is_empty() { return start == end }

  links[0].frame == start
    and links[links.size - 1].parent == end
    and every i in 1..links.size { links[i].frame == links[i - 1].parent }
}

pub fn Rig.chain(self, start: Str, at: Moment) -> List<Link> {
  proved require @is_closed() and @knows(start)
  claim never panics
  claim if succeeds { leads(result, start, map_frame) }
  claim if succeeds {
    every link in result { @had(link, at) }
  }

  var links = List<Link>(), frame: Text = start
  while frame != map_frame {
    invariant leads(links, start, frame) and @knows(frame)

    link = @link(frame, at) catch fault { fail BrokenLink { frame, parent: none, fault } }
    links.push(link)
    if links.any(passed => passed.frame == link.parent) {
      fail BrokenLink { frame, parent: link.parent, fault: :circular }
    }

    frame = link.parent
  }

  links
}

fn Rig.link(self, frame: Str, at: Moment) -> Link {
  proved require frame != map_frame and @knows(frame)
  claim never panics
  claim if succeeds { @has_parent(frame, result.parent) }
  claim if succeeds { result.frame == frame and @had(result, at) }

  if @moving.get(frame) is some(parent) { return Link { frame, parent, mount: none } }

  match @fixed.get(frame) else panic("every fixed frame that can be reached was looked up") {
    :unavailable(why) => fail Fault.calibration_unavailable(why)
    :known(history) => {
      mount = mounts.valid_at(history, at)
      Link { frame, parent: mount.parent, mount }
    }
  }
}
