// Reads a melody that's typed as note names, such as "C4 F/2. F/4 | F#4 - | R Bb4".
import ./melody { Melody }
import ./pitch { Pitch }
import ./rhythm { BeatsInBar, Ending, Length }
import ./timing { Sign }

const first_octave = 4

// What's wrong with a melody, in words for the person who typed it.
pub data Mistake { message: Text }

// Without `beats_in_bar`, bar lines are ignored.
pub fn read(text: Str, beats_in_bar: BeatsInBar? = none) -> Melody {
  timing.melody_of(signs_in(text), beats_in_bar)
}

fn signs_in(text: Str) -> List<Sign> {
  var signs = List<Sign>(), octave = first_octave
  spaced = with_plain_signs(text)
  for word in spaced.words() { signs.push(read_sign(word, edit octave)) }
  signs
}

// Takes off the last note, rest, dash, bar line or word that can't be read, and the gaps around it.
pub fn without_last_sign(text: Str) -> Text {
  spaced = with_plain_signs(text)
  last = spaced.words().list().last() else return ""

  // A word has as many characters as were typed for it, though it shares a long dash with another.
  typed = without_last_gap(text)
  before = typed.first_chars(typed.char_count() - last.char_count())
  if typed.starts_with("{before}—") { "{before}-" } else { without_last_gap(before) }
}

fn without_last_gap(text: Str) -> Text {
  last = text.char_list().find_last_where(it => not with_plain_signs("{it}").trim().is_empty())
  text.first_chars((last else return "") + 1)
}

// Leaves only notes, rests, dashes and bar lines, with spaces between them.
fn with_plain_signs(text: Str) -> Text {
  text
    .replace("♯", "#")
    .replace("♭", "b")
    .replace("—", "--")  // A phone turns two dashes into a long one.
    .replace("–", "-")
    .replace("-", " - ")
    .replace(" - /", " -/")  // A dash keeps its ending.
    .replace(" - .", " -.")
    .replace("|", " | ")
    .replace(",", " ")
    .replace("\u{a0}", " ")
}

fn read_sign(word: Str, edit octave: Int) -> Sign {
  if word == "|" { return :bar_line }
  name = word.cut('/').0.cut('.').0
  match name {
    "-" => :dash(read_length(word, name))
    "R" | "r" => :rest(read_length(word, name))
    else => :note(read_note(word, name, edit octave), read_length(word, name))
  }
}

// `name` is the word without its ending.
fn read_length(word: Str, name: Str) -> Length {
  ending = Ending.all.first_where(it => word.strip_prefix(name) == it.text) else fail Mistake {
    message: "“{word.first_bytes(20)}” has an ending that isn't a length. Use /2, /3, /4, a dot, or /2 and a dot.",
  }

  ending.length
}

// `octave` is the one that was last written, which a note without a number stays in.
fn read_note(word: Str, name: Str, edit octave: Int) -> Pitch {
  (semitones, written_octave) = spelling(name) else fail Mistake {
    message: "“{word.first_bytes(20)}” isn't a note. Write a letter from A to G, then # or b if it needs one, then its octave, as in F#4.",
  }

  octave = written_octave else octave
  Pitch.of((octave + 1) * 12 + semitones)
    else fail Mistake { message: "“{name}” is out of range. Notes go from C0 to B8." }
}

// Returns how far the note is above C, and its octave if it has one.
fn spelling(word: Str) -> (Int, Int?)? {
  natural = try semitones_above_c(try word.bytes.first())
  (accidental, rest) = match word.bytes[1..] {
    ['#', ..] => (1, word.bytes[2..])
    ['b', ..] => (-1, word.bytes[2..])
    else => (0, word.bytes[1..])
  }

  match rest {
    [] => (natural + accidental, none)
    [digit] => (natural + accidental, some(Int(try digit.to_digit(10))))
    else => none
  }
}

table semitones_above_c(letter: u8) -> Int? {
  'C' or 'c' => 0
  'D' or 'd' => 2
  'E' or 'e' => 4
  'F' or 'f' => 5
  'G' or 'g' => 7
  'A' or 'a' => 9
  'B' or 'b' => 11
  else       => none
}
