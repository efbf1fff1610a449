// Works out when each note and rest begins, from the signs that were typed.
import ./melody { Melody, Note, Notes, Rest, Rests, max_notes, max_rests }
import ./notation { Mistake }
import ./pitch { Pitch }
import ./rhythm { Length, max_beats }

pub type Sign = note(Pitch, Length) | rest(Length) | dash(Length)

fn Sign.length(self) -> Int {
  match self {
    :note(_, length) | :rest(length) | :dash(length) => length
  }
}

pub fn melody_of(signs: [Sign]) -> Melody {
  var notes = List<Note>(), rests = List<Rest>(), now = 0, is_resting = false
  for sign in signs {
    match sign {
      :note(pitch, length) => {
        notes.push(Note { pitch, start: now, length })
        is_resting = false
      }
      :rest(length) => {
        rests.push(Rest { start: now, length })
        is_resting = true
      }
      :dash(length) if is_resting => hold(edit rests[rests.size - 1].length, length, "rest")
      :dash(length) if not notes.is_empty() =>
        hold(edit notes[notes.size - 1].length, length, "note")
      :dash(_) => fail Mistake {
        message: "A dash holds the note or rest before it, so begin with one of those.",
      }
    }

    now += sign.length()
  }

  if notes.is_empty() {
    fail Mistake {
      message: if rests.is_empty() {
        "Type the melody as note names, such as C4 E4 G4."
      } else {
        "A melody needs a note, and this has only rests."
      },
    }
  }

  Melody {
    notes: Notes.of(notes) else fail too_many(notes.size, max_notes, "notes"),
    rests: Rests.of(rests) else fail too_many(rests.size, max_rests, "rests"),
    length: now,
  }
}

fn hold(edit length: Length, more: Length, what: Str) {
  length = Length.of(Int(length) + more)
    else fail Mistake { message: "A {what} can be held for up to {max_beats} beats." }
}

fn too_many(count: Int, most: Int, what: Str) -> Mistake {
  Mistake { message: "A melody can have up to {most} {what}, and this has {count}." }
}
