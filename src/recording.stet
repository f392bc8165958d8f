// The motion that was fetched for a run.
import ./fault { Fault }
import ./gaps { Limits }
import ./motion { Reading, Track }
import ./windows { Window }

pub type Samples = known(Track) | unavailable(why: Text)
pub data Stretch { window: Window, samples: Samples }

pub data Recording { limits: Limits, stretches: Map<Text, List<Stretch>> }

// The frame's motion around that instant was asked for, and its stretches are in order of time.
pub spec fn Recording.covers(self, frame: Str, at: Moment) -> Bool {
  @stretches.get(frame) is some(stretches) and serve(stretches, at)
}

pub spec fn serve(stretches: [Stretch], at: Moment) -> Bool {
  windows.are_in_order(stretches.map(stretch => stretch.window))
    and any stretch in stretches { stretch.window.serves(at) }
}

// The fault is true of the frame's samples at that instant, or says why they couldn't be fetched.
pub spec fn Recording.has_fault(self, frame: Str, at: Moment, fault: Fault) -> Bool {
  @stretches.get(frame) is some(stretches) and any stretch in stretches {
    stretch.window.serves(at) and match stretch.samples {
      :known(track) => track.has_fault(at, @limits.of(frame), fault)
      :unavailable(why) => fault == :motion_unavailable(why)
    }
  }
}

pub fn Recording.read(self, frame: Str, at: Moment) -> Reading {
  proved require @covers(frame, at)
  claim never panics
  claim if fails fault { @has_fault(frame, at, fault) }

  // It reads that frame's own samples for that instant, with its own limit on gaps.
  claim every stretch in @stretches[frame] {
    if stretch.window.serves(at) {
      if stretch.samples is :known(track) and track.read(at, @limits.of(frame)) returns reading {
        succeeds and identical(result, reading)
      } else {
        fails
      }
    }
  }

  match @stretch(frame, at).samples {
    :known(track) => track.read(at, @limits.of(frame))
    :unavailable(why) => fail Fault.motion_unavailable(why)
  }
}

fn Recording.stretch(self, frame: Str, at: Moment) -> read Stretch {
  proved require @covers(frame, at)
  claim never panics
  claim any stretch in @stretches[frame] { identical(stretch, result) }
  claim result.window.serves(at)
  claim every stretch in @stretches[frame] {
    if stretch.window.serves(at) { identical(stretch, result) }
  }

  if @stretches.get(frame) is some(stretches)
      and stretches.get(stretches.partition_point(each => each.window.last < at)) is some(stretch)
      and stretch.window.serves(at) {
    return stretch
  }

  panic("motion was asked for at every instant that a chain needs it")
}
