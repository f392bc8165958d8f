// The part of a run to report.
import ./clocks { Clocks }
import ./sightings { Entry, Roll }
import ./timing

// It includes `since`, but not `until`. It's open at an end that's none.
pub data Period { since: Moment? = none, until: Moment? = none }

pub fn Period.is_whole_run(self) -> Bool { @since is none and @until is none }

fn Period.has(self, at: Moment) -> Bool {
  (@since else at) <= at and not (@until is some(end) and end <= at)
}

// A sighting whose true instant isn't known may have been seen in the period, so it's kept.
fn Period.keeps(self, entry: Entry, clocks: Clocks) -> Bool {
  proved require if entry is :seen(sighting) { timing.was_fetched(sighting, clocks) }

  :seen(sighting) = entry else return true
  at = timing.true_instant(sighting, clocks) else return true
  @has(at)
}

// `clocks` are those that stamp sightings.
pub fn Period.select(self, take roll: Roll, clocks: Clocks) -> Roll {
  proved require every _, entry in roll.entries {
    if entry is :seen(sighting) { timing.was_fetched(sighting, clocks) }
  }

  if not @is_whole_run() { roll.retain(entry => @keeps(entry, clocks)) }
  roll
}
