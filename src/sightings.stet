// A run's sightings, with one entry for each however often the log repeats it.
import ./pose { Point }

// `point` is in `frame`.
pub data Sighting { at: Moment, frame: Text, point: Point, label: Text? }

// A record without an id can only be told apart by its text.
pub type Key = id(Text) | record(Text)

pub type Entry =
  | seen(Sighting)
  | unreadable(why: Text)
  // The log has different records with this id.
  | disputed

// The entries are in the order in which the log first gave them.
pub type Roll { pub readonly entries: Map<Key, Entry> }

pub fn Roll.new() -> Roll {
  claim result.entries.is_empty()

  Roll { entries: Map() }
}

pub fn Roll.of(take entries: Map<Key, Entry>) -> Roll { Roll { entries } }

pub fn Roll.add(edit self, take key: Key, take entry: Entry) {
  claim every other: Key {
    @entries.has(other) == ((old @entries).has(other) or other == old key)
  }

  // A new key goes last, and the others keep their places and their entries.
  claim @entries.keys()
    == (old @entries).keys() + if (old @entries).has(old key) { [] } else { [old key] }
  claim every other, earlier in old @entries {
    other == old key or identical(@entries[other], earlier)
  }

  // A later record never takes an earlier one's place.
  claim match (old @entries).get(old key) {
    none => identical(@entries[old key], old entry)
    some(earlier) if earlier == old entry => identical(@entries[old key], earlier)
    some(_) => @entries[old key] is :disputed
  }

  if edit @entries.get(key) is some(earlier) {
    if earlier != entry { earlier = :disputed }
  } else {
    @entries[key] = entry
  }
}
