// Works out when each note and rest begins, and where the bars end, from the signs that were typed.
import ./melody { Melody, Note, Notes, Rest, Rests, max_notes, max_rests }
import ./notation { Mistake }
import ./pitch { Pitch }
import ./rhythm { BeatsInBar, Length, beat, max_beats }

pub type Sign = note(Pitch, Length) | rest(Length) | dash(Length) | bar_line

fn Sign.length(self) -> Int {
  match self {
    :note(_, length) | :rest(length) | :dash(length) => length
    :bar_line => 0
  }
}

pub fn melody_of(signs: [Sign], beats_in_bar: BeatsInBar?) -> Melody {
  var notes = List<Note>(), rests = List<Rest>(), now = 0, is_resting = false
  for sign in signs {
    match sign {
      :note(pitch, length) => {
        notes.push(Note { pitch, start: now, length })
        is_resting = false
      }
      :rest(length) => {
        rests.push(Rest { start: now, length })
        is_resting = true
      }
      :dash(length) if is_resting => hold(edit rests[rests.size - 1].length, length, "rest")
      :dash(length) if not notes.is_empty() =>
        hold(edit notes[notes.size - 1].length, length, "note")
      :dash(_) => fail Mistake {
        message: "A dash holds the note or rest before it, so begin with one of those.",
      }
      :bar_line => {}
    }

    now += sign.length()
  }

  if notes.is_empty() {
    fail Mistake {
      message: if rests.is_empty() {
        "Type the melody as note names, such as C4 E4 G4."
      } else {
        "A melody needs a note, and this has only rests."
      },
    }
  }

  typed = Melody {
    notes: Notes.of(notes) else fail too_many(notes.size, max_notes, "notes"),
    rests: Rests.of(rests) else fail too_many(rests.size, max_rests, "rests"),
    bar_ends: if beats_in_bar is none { [] } else { bar_ends(signs) },
    length: now,
  }

  if beats_in_bar is some(beats) { check_bars(typed, beats) }
  typed
}

// A bar line only ends a bar that has some beats in it.
fn bar_ends(signs: [Sign]) -> List<Int> {
  var ends = List<Int>(), now = 0
  for sign in signs {
    now += sign.length()
    if sign is :bar_line and now > (ends.last() else 0) { ends.push(now) }
  }

  if now > (ends.last() else 0) { ends.push(now) }
  ends
}

fn check_bars(typed: Melody, beats: BeatsInBar) {
  bars = typed.bars()
  for i, bar in bars {
    may_be_short = i == 0 or i == bars.size - 1
    if bar.length() > beats * beat or (bar.length() < beats * beat and not may_be_short) {
      wanted = if may_be_short { "can have up to" } else { "should have" }
      fail Mistake {
        message: "Bar {i + 1} has {rhythm.in_words(bar.length())}, but {wanted} {beats}.",
      }
    }
  }
}

fn hold(edit length: Length, more: Length, what: Str) {
  length = Length.of(Int(length) + more)
    else fail Mistake { message: "A {what} can be held for up to {max_beats} beats." }
}

fn too_many(count: Int, most: Int, what: Str) -> Mistake {
  Mistake { message: "A melody can have up to {most} {what}, and this has {count}." }
}
