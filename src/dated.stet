// Which of a frame's dated measurements applied at an instant.
import ./fault { Lapse }
import ./fetched { Fetched }

pub data Measurement<T> { id: Text, value: T, valid_from: Moment, valid_until: Moment? }

// All the measurements of one thing. A clock that drifts has many, so they're kept in order.
pub type Timeline<T> { pub readonly listed: List<Measurement<T>> }
  claim every i in 0..@listed.size, j in i..@listed.size {
    @listed[i].valid_from <= @listed[j].valid_from
  }

pub type History<T> = Fetched<Timeline<T>>

// The measurements may come in any order, and more than once.
pub fn Timeline.new<T>(take listed: List<Measurement<T>>) -> Timeline<T> {
  claim is_permutation(result.listed, old listed)

  listed.sort_by(each => each.valid_from)
  Timeline { listed }
}

// Every other measurement that had taken effect by then is older than this one.
spec fn Measurement.is_latest<T: Equal>(self, listed: [Measurement<T>], at: Moment) -> Bool {
  every other in listed {
    if @valid_from <= other.valid_from <= at { other == self }
  }
}

// The measurement had begun, hadn't expired, and had neither a rival nor a successor.
pub spec fn applies<T: Equal>(
  history: History<T>,
  measurement: Measurement<T>,
  at: Moment,
) -> Bool {
  history is :known(Timeline { listed })
    and listed.has(measurement)
    and measurement.valid_from <= at
    and not (measurement.valid_until is some(end) and end <= at)
    and measurement.is_latest(listed, at)
}

// What the lapse says is true of the history at that instant.
pub spec fn has_lapse<T: Equal>(history: History<T>, at: Moment, lapse: Lapse) -> Bool {
  match history {
    :unavailable(why) => lapse == :unavailable(why)
    :known(Timeline { listed }) => match lapse {
      :none_begun => every each in listed { at < each.valid_from }
      :expired(id, end) => any latest in listed {
        latest.id == id
          and latest.valid_from <= at
          and latest.is_latest(listed, at)
          and latest.valid_until == end
          and end <= at
      }
      :conflicting(id, rival_id) => any latest in listed, rival in listed {
        latest.id == id
          and rival.id == rival_id
          and rival != latest
          and rival.valid_from == latest.valid_from
          and latest.valid_from <= at
          and every other in listed { not (latest.valid_from < other.valid_from <= at) }
      }
      :unavailable(_) => false
    }
  }
}

// A measurement replaces all older ones for good, so none of them comes back when it expires.
pub fn valid_at<T: Equal + Copy>(history: History<T>, at: Moment) -> Measurement<T> {
  claim if succeeds { applies(history, result, at) }
  claim every good: Measurement<T> {
    if applies(history, good, at) { succeeds and result == good }
  }

  claim if fails lapse { has_lapse(history, at, lapse) }

  listed = match history {
    :known(timeline) => timeline.listed
    :unavailable(why) => fail Lapse.unavailable(why)
  }

  begun = listed.partition_point(each => each.valid_from <= at)
  if begun == 0 { fail Lapse.none_begun }

  first = listed.partition_point(each => each.valid_from < listed[begun - 1].valid_from)
  latest = listed[first]
  for rival in listed[first..begun] {
    if rival != latest { fail Lapse.conflicting(latest.id, rival.id) }
  }

  if latest.valid_until is some(end) and end <= at { fail Lapse.expired(latest.id, end) }

  latest
}
