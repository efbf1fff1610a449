// Reads a melody that's typed as note names, such as "C4 F - F | F#4 Bb4 - -".
import ./melody { Melody, Note, Notes, max_notes }
import ./pitch { Pitch }
import ./rhythm { Length, beat, max_beats }

const first_octave = 4

// What's wrong with a melody, in words for the person who typed it.
pub data Mistake { message: Text }

pub fn read(text: Str) -> Melody {
  var notes = List<Note>(), octave = first_octave, now = 0
  spaced = with_plain_signs(text)
  for word in spaced.words() {
    if word == "-" {
      hold_last(edit notes)
    } else {
      notes.push(Note { pitch: read_note(word, edit octave), start: now, length: beat })
    }

    now += beat
  }

  if notes.is_empty() {
    fail Mistake { message: "Type the melody as note names, such as C4 E4 G4." }
  }

  few_enough = Notes.of(notes) else fail Mistake {
    message: "A melody can have up to {max_notes} notes, and this has {notes.size}.",
  }

  Melody { notes: few_enough, length: now }
}

// Leaves only note names and dashes, with spaces between them.
fn with_plain_signs(text: Str) -> Text {
  text
    .replace("♯", "#")
    .replace("♭", "b")
    .replace("—", "--")  // A phone turns two dashes into a long one.
    .replace("–", "-")
    .replace("-", " - ")
    .replace("|", " ")
    .replace(",", " ")
    .replace("\u{a0}", " ")
}

fn hold_last(edit notes: List<Note>) {
  if notes.is_empty() {
    fail Mistake { message: "A dash holds the note before it, so begin with a note." }
  }

  edit last = notes[notes.size - 1]
  last.length = Length.of(last.length + beat)
    else fail Mistake { message: "A note can be held for up to {max_beats} beats." }
}

// `octave` is the one that was last written, which a note without a number stays in.
fn read_note(word: Str, edit octave: Int) -> Pitch {
  (semitones, written_octave) = spelling(word) else fail Mistake {
    message: "“{word.first_bytes(20)}” isn't a note. Write a letter from A to G, then # or b if it needs one, then its octave, as in F#4.",
  }

  octave = written_octave else octave
  Pitch.of((octave + 1) * 12 + semitones)
    else fail Mistake { message: "“{word}” is out of range. Notes go from C0 to B8." }
}

// Returns how far the note is above C, and its octave if it has one.
fn spelling(word: Str) -> (Int, Int?)? {
  natural = try semitones_above_c(try word.bytes.first())
  (accidental, rest) = match word.bytes[1..] {
    ['#', ..] => (1, word.bytes[2..])
    ['b', ..] => (-1, word.bytes[2..])
    else => (0, word.bytes[1..])
  }

  match rest {
    [] => (natural + accidental, none)
    [digit] => (natural + accidental, some(Int(try digit.to_digit(10))))
    else => none
  }
}

table semitones_above_c(letter: u8) -> Int? {
  'C' or 'c' => 0
  'D' or 'd' => 2
  'E' or 'e' => 4
  'F' or 'f' => 5
  'G' or 'g' => 7
  'A' or 'a' => 9
  'B' or 'b' => 11
  else       => none
}
