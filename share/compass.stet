// Describes a set of bells as a player would: by its compass, and the gaps in that.
import ./fitting { Bells }
import ./pitch { Pitch }

pub data Compass { lowest: Pitch, highest: Pitch, gaps: List<Pitch> }

// Returns none if there are no bells.
pub fn of(bells: Bells) -> Compass? {
  listed = in_order(bells)
  (lowest, highest) = (try listed.first(), try listed.last())
  Compass { lowest, highest, gaps: between(lowest, highest).filter(it => not bells.has(it)) }
}

pub fn in_order(bells: Bells) -> List<Pitch> {
  between(pitch.lowest, pitch.highest).filter(it => bells.has(it))
}

pub fn between(lowest: Pitch, highest: Pitch) -> List<Pitch> {
  var pitches = List<Pitch>()
  for it in lowest..=highest { pitches.push(it) }
  pitches
}

// Most carillons begin on a C and leave out the two lowest black keys, which would be very heavy
// bells that are seldom used.
pub fn usual(lowest: Pitch, highest: Pitch) -> Bells {
  Set.of(between(lowest, highest).filter(it => it != lowest + 1 and it != lowest + 3))
}

expect usual(60, 84).size == 23
expect of(usual(60, 84)) == Compass { lowest: 60, highest: 84, gaps: [61, 63] }
expect of(Set()) is none
