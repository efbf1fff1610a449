// A tune as it was saved before tunes had a rhythm, when each note lasted a whole number of beats.
import time
import server/store
import ../share/arrangement { Arrangement, Replacements }
import ../share/fitting { Shift }
import ../share/melody { Melody, Note, Notes }
import ../share/pitch { Pitch }
import ../share/rhythm { beat }
import ./tune { Details, Notation, Occasion, Status, Title, Tune, Wishes }

pub data TuneV1 {
  details: DetailsV1,
  arrangement: ArrangementV1,
  status: Status = :open,
  revision: Int = 1,
}

pub TuneV1 is store.Row

pub data DetailsV1 {
  title: Title,
  occasion: Occasion = "",
  day: time.Date,
  notation: Notation,
  wishes: Wishes = "",
}

pub data ArrangementV1 { melody: MelodyV1, shift: Shift, replacements: Replacements = Map() }

pub type MelodyV1 = List<NoteV1> where 1 <= it.size <= 300
pub type BeatsV1 = Int where 1 <= it <= 16

pub data NoteV1 { pitch: Pitch, beats: BeatsV1 = 1 }

// Where the Speed slider began, which is how these tunes were heard.
const usual_speed = 200

pub fn TuneV1.with_rhythm(take self) -> Tune {
  claim (result.status, result.revision) == (@status, @revision)
  claim (result.arrangement.shift, result.arrangement.replacements)
    == (@arrangement.shift, @arrangement.replacements)
  claim result.arrangement.melody.notes.size == @arrangement.melody.size
  claim every position, note in @arrangement.melody {
    kept = result.arrangement.melody.notes[position]
    kept.pitch == note.pitch and kept.length == note.beats * 12
  }

  DetailsV1 { title, occasion, day, notation, wishes } = @details
  ArrangementV1 { melody: notes, shift, replacements } = @arrangement
  Tune {
    details: Details { title, occasion, day, notation, tempo: usual_speed, wishes },
    arrangement: Arrangement { melody: timed(notes), shift, replacements },
    status: @status,
    revision: @revision,
  }
}

// The server only starts if this is what `notation.read` makes of the tune's notation.
fn timed(untimed: MelodyV1) -> Melody {
  var notes = List<Note>(), start = 0
  for done, note in untimed {
    invariant notes.size == done and 0 <= start <= done * 16 * beat

    notes.push(Note { pitch: note.pitch, start, length: note.beats * beat })
    start += note.beats * beat
  }

  Melody { notes: Notes(notes), rests: [], bar_ends: [], length: start }
}
