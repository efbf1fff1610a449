// Works out where each note goes on a chart. Time runs to the right, in ticks.
import ../../share/arrangement { Arrangement }
import ../../share/fitting { Bells }

pub type Fate = kept | missing | replaced

pub data Placed {
  key position: Int,
  start: Int,
  length: Int,
  typed: Int,
  shifted: Int,
  struck: Int,
  fate: Fate,
}

pub fn place(arranged: Arrangement, bells: Bells) -> List<Placed> {
  // Whatever the shift and the replacements, each note keeps its time.
  claim result.size == arranged.melody.notes.size
  claim every position, note in arranged.melody.notes {
    it = result[position]
    (it.position, it.start, it.length, it.struck)
      == (position, note.start, note.length, arranged.struck()[position])
  }

  var placed = List<Placed>()
  for position, note in arranged.melody.notes {
    (shifted, struck) = (arranged.shifted(position), arranged.struck_at(position))
    fate = fate_of(shifted, struck, bells)
    placed.push(Placed {
      position,
      start: note.start,
      length: note.length,
      typed: note.pitch,
      shifted,
      struck,
      fate,
    })
  }

  placed
}

fn fate_of(shifted: Int, struck: Int, bells: Bells) -> Fate {
  if not fitting.has_bell(bells, struck) { return :missing }
  if struck == shifted { :kept } else { :replaced }
}

// Lined up, the family's melody is drawn after the shift, so that only the changes stand out.
pub fn Placed.original(self, is_lined_up: Bool) -> Int {
  if is_lined_up { @shifted } else { @typed }
}

// The pitches that a line has rows for, from the top down.
pub fn rows(line: [Placed], is_lined_up: Bool) -> List<Int> {
  drawn = line.flat_map(note => [note.original(is_lined_up), note.struck])
  (some(lowest), some(highest)) = (drawn.min(), drawn.max()) else return []
  List.filled_by(highest - lowest + 1, row => highest - row)
}
