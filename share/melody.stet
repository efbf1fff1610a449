// A melody as its family typed it. Times are in ticks from its beginning.
import ./pitch { Pitch }
import ./rhythm { Length }

pub const max_notes = 300
pub const max_rests = 300

pub data Note { pitch: Pitch, start: Int, length: Length }
pub data Rest { start: Int, length: Length }

pub type Notes = List<Note> where 1 <= it.size <= max_notes
pub type Rests = List<Rest> where it.size <= max_rests

// The rests are kept apart, since they have no note numbers and make no difference to the fit.
pub data Melody { notes: Notes, rests: Rests, length: Int }
