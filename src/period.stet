// The part of a run to report.
import ./clocks { Clocks }
import ./fault { Fault }
import ./sightings { Entry, Roll }
import ./timing

// It includes `since`, but not `until`. It's open at an end that's none.
pub data Period { since: Moment? = none, until: Moment? = none }

pub fn Period.is_whole_run(self) -> Bool { @since is none and @until is none }

pub spec fn Period.excludes(self, at: Moment) -> Bool {
  (@since is some(start) and at < start) or (@until is some(end) and at >= end)
}

pub spec fn Period.leaves_out(self, entry: Entry, clocks: Clocks) -> Bool {
  entry is :seen(sighting)
    and any at: Moment { timing.was_seen_at(sighting, clocks, at) and @excludes(at) }
}

// `kept` has the entries that aren't left out, unchanged and in their order.
pub spec fn Period.selects(self, roll: Roll, clocks: Clocks, kept: Roll) -> Bool {
  identical(
    kept.entries.entry_list(),
    roll.entries.entry_list().filter(each => not @leaves_out(each.value, clocks)),
  )
}

fn Period.has(self, at: Moment) -> Bool {
  (@since else at) <= at and not (@until is some(end) and end <= at)
}

// A sighting whose true instant isn't known may have been seen in the period, so it's kept.
fn Period.keeps(self, entry: Entry, clocks: Clocks) -> Bool {
  proved require if entry is :seen(sighting) { timing.clock_was_fetched(sighting, clocks) }
  claim result == not @leaves_out(entry, clocks)

  :seen(sighting) = entry else return true
  at = timing.true_instant(sighting, clocks) else return true
  @has(at)
}

// `clocks` are those that stamp sightings.
pub fn Period.select(self, take roll: Roll, clocks: Clocks) -> Roll {
  proved require every _, entry in roll.entries {
    if entry is :seen(sighting) { timing.clock_was_fetched(sighting, clocks) }
  }

  claim @selects(old roll, clocks, result)
  claim every key, entry in result.entries {
    (old roll).entries.has(key)
      and identical((old roll).entries[key], entry)
      and not @leaves_out(entry, clocks)
  }

  claim if @since is none and @until is none { identical(result, old roll) }

  // No sighting is lost because its record or its clock is bad, or a server failed.
  claim every key, entry in (old roll).entries {
    if entry is :seen(sighting) {
      every fault: Fault {
        if fault is :clock(_, _) and timing.has_fault(sighting, clocks, fault) {
          result.entries.has(key)
        }
      }
    } else {
      result.entries.has(key)
    }
  }

  if @is_whole_run() { return roll }

  Roll.of(roll.entries.filter((_, entry) => @keeps(entry, clocks)))
}
