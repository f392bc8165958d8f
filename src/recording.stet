// The motion that was fetched for a run.
import ./fault { Fault }
import ./motion { MaxGap, Reading, Track }
import ./windows { Window }

pub type Samples = known(Track) | unavailable(why: Text)
pub data Stretch { window: Window, samples: Samples }

// Each moving frame's stretches are in order of time.
pub data Recording { max_gap: MaxGap, stretches: Map<Text, List<Stretch>> }

pub fn Recording.read(self, frame: Str, at: Moment) -> Reading {
  match @stretch(frame, at).samples {
    :known(track) => track.read(at, @max_gap)
    :unavailable(why) => fail Fault.motion_unavailable(why)
  }
}

fn Recording.stretch(self, frame: Str, at: Moment) -> read Stretch {
  if @stretches.get(frame) is some(stretches)
      and stretches.get(stretches.partition_point(each => each.window.last < at)) is some(stretch)
      and stretch.window.serves(at) {
    return stretch
  }

  panic("motion was asked for at every instant that a chain needs it")
}
