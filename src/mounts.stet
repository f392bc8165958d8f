// Which of a fixed frame's dated measurements applied at an instant.
import ./fault { Fault }
import ./pose { Pose }

// One measurement of how a frame is fixed to its parent.
pub data Mount { id: Text, parent: Text, pose: Pose, valid_from: Moment, valid_until: Moment? }

pub spec fn Mount.covers(self, at: Moment) -> Bool {
  @valid_from <= at and not (@valid_until is some(end) and end <= at)
}

// Every other measurement in the history that had taken effect by then is older than this one.
pub spec fn Mount.is_latest(self, history: [Mount], at: Moment) -> Bool {
  every other in history {
    if @valid_from <= other.valid_from <= at { other == self }
  }
}

// What the fault says is true of the history at that instant.
pub spec fn has_fault(history: [Mount], at: Moment, fault: Fault) -> Bool {
  match fault {
    :no_calibration => every mount in history { at < mount.valid_from }
    :expired_calibration(id, end) => any mount in history {
      mount.id == id
        and mount.valid_from <= at
        and mount.is_latest(history, at)
        and mount.valid_until == end
        and end <= at
    }
    :conflicting_calibrations(id, rival_id) => any mount in history, rival in history {
      mount.id == id
        and rival.id == rival_id
        and rival != mount
        and rival.valid_from == mount.valid_from
        and mount.valid_from <= at
        and every other in history { not (mount.valid_from < other.valid_from <= at) }
    }
    else => false
  }
}

// A measurement replaces all older ones for good, so none of them comes back when it expires. The
// history may be in any order.
pub fn valid_at(history: [Mount], at: Moment) -> Mount {
  claim if succeeds {
    history.has(result) and result.covers(at) and result.is_latest(history, at)
  }

  claim if any mount in history { mount.covers(at) and mount.is_latest(history, at) } { succeeds }
  claim if fails fault { has_fault(history, at, fault) }

  latest = latest_begun(history, at) else fail Fault.no_calibration
  for rival in history {
    if rival.valid_from == latest.valid_from and rival != latest {
      fail Fault.conflicting_calibrations(latest.id, rival.id)
    }
  }

  if latest.valid_until is some(end) and end <= at {
    fail Fault.expired_calibration(latest.id, end)
  }

  latest
}

fn latest_begun(history: [Mount], at: Moment) -> read Mount? {
  latest = try history.max_by(mount => (mount.valid_from <= at, mount.valid_from))
  if latest.valid_from <= at { latest } else { none }
}
