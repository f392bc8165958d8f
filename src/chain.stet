// The links that led from a frame to the map at an instant.
import ./dated { History, Measurement }
import ./fault { BrokenLink, Fault }
import ./pose { Pose }

pub const map_frame = "map"

// How a frame is fixed to its parent, and one measurement of that.
pub data Mounting { parent: Text, pose: Pose }
pub type Mount = Measurement<Mounting>

// The frames that a run's sightings can lead to. `moving` has the parent of each one whose motion
// was logged.
pub data Rig { moving: Map<Text, Text>, fixed: Map<Text, History<Mounting>> }

// A moving link has no mount.
pub data Link { frame: Text, parent: Text, mount: Mount? }

pub spec fn Rig.knows(self, frame: Str) -> Bool {
  frame == map_frame or @moving.has(frame) or @fixed.has(frame)
}

// The frame has had that parent at some time.
pub spec fn Rig.has_parent(self, frame: Str, parent: Str) -> Bool {
  @moving.get(frame) == parent
    or (@fixed.get(frame) is some(:known(history))
      and any mount in history.listed { mount.value.parent == parent })
}

// No chain from a frame that it knows can lead to one that it doesn't.
pub spec fn Rig.is_closed(self) -> Bool {
  every frame: Text, parent: Text {
    if @has_parent(frame, parent) { @knows(parent) }
  }
}

// The link is the one that the servers' records give its frame at that instant.
pub spec fn Rig.had(self, link: Link, at: Moment) -> Bool {
  if link.mount is some(mount) {
    not @moving.has(link.frame)
      and link.parent == mount.value.parent
      and @fixed.get(link.frame) is some(history)
      and dated.applies(history, mount, at)
  } else {
    @moving.get(link.frame) == link.parent
  }
}

// Each link begins where the one before it ended.
pub spec fn leads(links: [Link], start: Str, end: Str) -> Bool {
  if links.is_empty() { return start == end }

  links[0].frame == start
    and links[links.size - 1].parent == end
    and every i in 1..links.size { links[i].frame == links[i - 1].parent }
}

// The links of that instant lead from `start` to `end`, and don't go on past the map.
pub spec fn Rig.is_path(self, links: [Link], start: Str, end: Str, at: Moment) -> Bool {
  leads(links, start, end) and every link in links { link.frame != map_frame and @had(link, at) }
}

// The frame is fixed, and the fault is true of its calibrations at that instant.
pub spec fn Rig.has_fault(self, frame: Str, at: Moment, fault: Fault) -> Bool {
  not @moving.has(frame)
    and @fixed.get(frame) is some(history)
    and fault is :calibration(lapse)
    and dated.has_lapse(history, at, lapse)
}

// The chain from `start` gets as far as the named link, which has no calibration or closes a
// circle.
pub spec fn Rig.breaks_at(self, start: Str, at: Moment, broken: BrokenLink) -> Bool {
  any links: List<Link> {
    if broken.parent is some(parent) {
      broken.fault is :circular
        and @is_path(links, start, parent, at)
        and links.last()?.frame == broken.frame
        and any passed in links { passed.frame == parent }
    } else {
      broken.frame != map_frame
        and @is_path(links, start, broken.frame, at)
        and @has_fault(broken.frame, at, broken.fault)
    }
  }
}

pub fn Rig.chain(self, start: Str, at: Moment) -> List<Link> {
  proved require @is_closed() and @knows(start)
  claim never panics
  claim terminates
  claim if succeeds { @is_path(result, start, map_frame, at) }
  claim if fails broken { @breaks_at(start, at, broken) }

  // If there's a chain, it's found, and there's no other.
  claim every good: List<Link> {
    if @is_path(good, start, map_frame, at) { succeeds and result == good }
  }

  var links = List<Link>(), frame: Text = start
  while frame != map_frame {
    invariant @is_path(links, start, frame, at) and @knows(frame)
    invariant every passed in links { passed.frame != frame }
    invariant every good: List<Link> {
      if @is_path(good, start, map_frame, at) {
        links.size <= good.size and every i in 0..links.size { links[i] == good[i] }
      }
    }

    decreases unpassed(@moving.keys() + @fixed.keys(), links)

    prove every good: List<Link> {
      if @is_path(good, start, map_frame, at) {
        links.size < good.size
          and good[links.size].frame == frame
          and every i in 0..=links.size { good[i].frame != good[links.size].parent }
      }
    } by {
      prove every i in 0..=links.size { good[i].frame != good[links.size].parent } by {
        no_circle(self, good, start, at, i, links.size)
      }
    }

    link = @link(frame, at) catch fault { fail BrokenLink { frame, parent: none, fault } }
    links.push(link)
    if links.any(passed => passed.frame == link.parent) {
      fail BrokenLink { frame, parent: link.parent, fault: :circular }
    }

    frame = link.parent
  }

  links
}

fn Rig.link(self, frame: Str, at: Moment) -> Link {
  proved require frame != map_frame and @knows(frame)
  claim never panics
  claim if succeeds { @has_parent(frame, result.parent) }
  claim if succeeds { result.frame == frame and @had(result, at) }
  claim if fails fault { @has_fault(frame, at, fault) }
  claim every good: Link {
    if good.frame == frame and @had(good, at) { succeeds and result == good }
  }

  if @moving.get(frame) is some(parent) { return Link { frame, parent, mount: none } }

  history = @fixed.get(frame) else panic("every fixed frame that can be reached was looked up")
  mount = dated.valid_at(history, at) catch lapse { fail Fault.calibration(lapse) }
  Link { frame, parent: mount.value.parent, mount }
}

spec fn unpassed(frames: [Text], links: [Link]) -> Int {
  frames.count(frame => not links.any(link => link.frame == frame))
}

// A frame has one parent at a time, so a chain that came back to one would never reach the map.
proof fn no_circle(rig: Rig, links: [Link], start: Str, at: Moment, early: Int, late: Int) {
  require rig.is_path(links, start, map_frame, at), 0 <= early <= late < links.size
  claim links[early].frame != links[late].parent
  decreases links.size - late

  if late + 1 < links.size { no_circle(rig, links, start, at, early + 1, late + 1) }
}
