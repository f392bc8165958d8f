// A run's sightings, with one entry for each however often the log repeats it.
import ./pose { Point }

// `point` is in `frame`.
pub data Sighting { at: Moment, frame: Text, point: Point, label: Text? }

// A record without an id can only be told apart by its text.
pub type Key = id(Text) | record(Text)

pub type Entry =
  | seen(Sighting)
  | unreadable(why: Text)
  // The log has different records with this id.
  | disputed

// The entries are in the order in which the log first gave them.
pub type Roll { pub readonly entries: Map<Key, Entry> }

pub fn Roll.new() -> Roll { Roll { entries: Map() } }

pub fn Roll.add(edit self, take key: Key, take entry: Entry) {
  claim every other: Key {
    @entries.has(other) == ((old @entries).has(other) or other == old key)
  }

  if edit @entries.get(key) is some(earlier) {
    if earlier != entry { earlier = :disputed }
  } else {
    @entries[key] = entry
  }
}

pub fn Roll.readable(self) -> List<Sighting> {
  @entries.filter_map((_, entry) => if entry is :seen(sighting) { sighting } else { none })
}
