// A melody as its family typed it. Times are in ticks from its beginning.
import ./pitch { Pitch }
import ./rhythm { Length }

pub const max_notes = 300

pub data Note { pitch: Pitch, start: Int, length: Length }

pub type Notes = List<Note> where 1 <= it.size <= max_notes

pub data Melody { notes: Notes, length: Int }
