// The longest gap in each moving frame's motion to interpolate across.
import cli
import ./motion { MaxGap }

// One use of `--max-gap`. With no frame, it serves all those that have none of their own.
pub data Choice { frame: Text?, max_gap: MaxGap }

pub Choice is Shown {
  fn text(self) -> Text {
    if @frame is some(frame) { "{frame}={@max_gap}" } else { "{@max_gap}" }
  }
}

pub Choice is FromText {
  misfit = "has to be TIME or FRAME=TIME, where TIME is more than 0s, such as 250ms or odom=1s"

  fn read(text: Str) -> Choice? {
    (frame, some(time)) = text.cut_last('=')
      else return Choice { frame: none, max_gap: try read_time(text) }

    if frame.is_empty() { return none }
    Choice { frame, max_gap: try read_time(time) }
  }
}

data GapOperand { max_gap: MaxGap }
GapOperand is cli.Cli { max_gap as "TIME" }

// `time.parse_duration` would round off a part of a microsecond, which a command line refuses.
fn read_time(text: Str) -> MaxGap? {
  (cli.parse<GapOperand>("sightmap", ["--", text]) catch _ { return none }).max_gap
}

// In the order of the command line.
pub data Limits { choices: List<Choice> = [] }

spec fn Limits.lacks(self, frame: Text?) -> Bool {
  every choice in @choices { choice.frame != frame }
}

spec fn Limits.ends_with(self, frame: Text?, max_gap: Duration) -> Bool {
  any i, choice in @choices {
    choice.frame == frame
      and choice.max_gap == max_gap
      and every j in i + 1..@choices.size { @choices[j].frame != frame }
  }
}

pub fn Limits.of(self, frame: Str) -> MaxGap {
  // Another frame's limit is never used, and a bare one never overrides the frame's own.
  claim if not @lacks(frame) {
    @ends_with(frame, result)
  } else if not @lacks(none) {
    @ends_with(none, result)
  } else {
    result == 500ms
  }

  @choices.last_where(choice => choice.frame == frame)?.max_gap
    else @choices.last_where(choice => choice.frame is none)?.max_gap
    else 500ms
}

pub data DoesNotMove { frame: Text }

// A limit for any other frame would do nothing, so it's likely to be misspelled.
pub fn Limits.check(self, moving: Map<Text, Text>) {
  claim succeeds == every choice in @choices {
    if choice.frame is some(frame) { moving.has(frame) }
  }

  claim if fails stray { not @lacks(stray.frame) and not moving.has(stray.frame) }

  for choice in @choices {
    if choice.frame is some(frame) and not moving.has(frame) { fail DoesNotMove { frame } }
  }
}
