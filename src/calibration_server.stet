// The server that has the dated measurements of how parts are mounted, and of their clocks. API.md
// describes it.
import json { Json }
import web
import ./chain { Mount, Mounting }
import ./clocks { Offset }
import ./dated { Timeline }
import ./fault { ClockKind }
import ./service
import ./wire { Finite, Name, Time }

pub data CalibrationServer { api: web.Client }

data MountRecord is Json {
  id: Name,
  parent: Name,
  valid_from: Time,
  valid_until: Time?,
  x: Finite,
  y: Finite,
  degrees: Finite,
}

// One bad measurement fails the call. Skipping it could leave an outdated one in force.
pub fn CalibrationServer.history(self, robot: Str, frame: Str) -> Timeline<Mounting> {
  claim if succeeds {
    any service.get_list<MountRecord>(_, _) returned records {
      result.listed.size == records.size
        and (every record in records {
          any listed in result.listed { record.gives(listed) }
        })
        and every listed in result.listed {
          any record in records { record.gives(listed) }
        }
    }
  }

  records = service.get_list<MountRecord>(@api, "/mounts?robot={robot}&frame={frame}")
  Timeline(records.map(record => Mount {
    id: record.id.value,
    value: Mounting {
      parent: record.parent.value,
      pose: wire.to_pose(record.x, record.y, record.degrees),
    },
    valid_from: record.valid_from.moment,
    valid_until: record.valid_until?.moment,
  }))
}

spec fn MountRecord.gives(self, mount: Mount) -> Bool {
  mount.id == @id.value
    and mount.value.parent == @parent.value
    and mount.valid_from == @valid_from.moment
    and mount.valid_until == @valid_until?.moment
    and wire.is_pose(mount.value.pose, @x, @y, @degrees)
}

type AheadMicros = Int where -86_400_000_000 <= it <= 86_400_000_000

data ClockRecord is Json { id: Name, valid_from: Time, valid_until: Time?, ahead_us: AheadMicros }

// As with a history of mounts, one bad measurement fails the call.
pub fn CalibrationServer.clock(
  self,
  robot: Str,
  frame: Str,
  kind: ClockKind,
) -> Timeline<Duration> {
  claim if succeeds {
    any service.get_list<ClockRecord>(_, _) returned records {
      result.listed.size == records.size
        and (every record in records {
          any listed in result.listed { record.gives(listed) }
        })
        and every listed in result.listed {
          any record in records { record.gives(listed) }
        }
    }
  }

  records =
    service.get_list<ClockRecord>(@api, "/clocks?robot={robot}&frame={frame}&stamps={kind.name}")
  Timeline(records.map(record => Offset {
    id: record.id.value,
    value: record.ahead_us * 1us,
    valid_from: record.valid_from.moment,
    valid_until: record.valid_until?.moment,
  }))
}

spec fn ClockRecord.gives(self, offset: Offset) -> Bool {
  offset.id == @id.value
    and offset.value.micros() == @ahead_us
    and offset.valid_from == @valid_from.moment
    and offset.valid_until == @valid_until?.moment
}
