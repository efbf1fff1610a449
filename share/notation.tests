import ./melody { max_notes }

fn pitches(text: Str) -> List<Int> { read(text).notes.map(note => Int(note.pitch)) }
fn beats(text: Str) -> List<F64> { read(text).notes.map(note => F64(note.length) / 12.0) }

fn mistake(text: Str, beats_in_bar: BeatsInBar? = none) -> Text {
  _ = read(text, beats_in_bar) catch wrong { return wrong.message }
  "no mistake"
}

test "note names are read in either case, with sharps and flats written either way" {
  expect pitches("C4 D4 E4 F4 G4 A4 B4 C5") == [60, 62, 64, 65, 67, 69, 71, 72]
  expect pitches("f#4 F♯4 Gb4 G♭4") == [66, 66, 66, 66]
  expect pitches("b4 bb4 Bb b") == [71, 70, 70, 71]
  expect pitches("Cb4 B#3 E#4 C0 B8") == [59, 60, 65, 12, 119]
}

test "a note with no octave stays in the one that was last written" {
  expect pitches("C G C5 E B3 C") == [60, 67, 72, 76, 59, 48]
  expect pitches("Cb4 D") == [59, 62]
}

test "a dash holds a note, and bar lines, commas and new lines are ignored" {
  expect beats("C - - D|E-,F--\n G — A –") == [3.0, 1.0, 2.0, 3.0, 3.0, 2.0]
  expect pitches("C4\u{a0}D4\r\n\tE4") == [60, 62, 64]
  expect beats("C" + " -".repeat(15)) == [16.0]
}

test "an ending gives the length of a note, a rest or a dash" {
  (ending, ticks) = each(("", 12), ("/2", 6), ("/3", 4), ("/4", 3), (".", 18), ("/2.", 9))
  typed = read("Bb3{ending} R{ending} C -{ending} r -{ending}")
  expect typed.notes.map(it => (it.start, Int(it.length))) == [(0, ticks), (2 * ticks, 12 + ticks)]
  expect typed.rests.map(it => (it.start, Int(it.length)))
    == [(ticks, ticks), (3 * ticks + 12, 12 + ticks)]
  expect typed.length == 4 * ticks + 24
}

test "a dash needs no spaces around it, with an ending or without" {
  expect beats("C/2-/4 D.-. E-/2.-F—/2,G–/4|A") == [0.75, 3.0, 2.75, 2.5, 1.25, 1.0]
}

test "a rest leaves the octave alone, and a melody may begin or end with rests" {
  expect pitches("C5 R D") == [72, 74] and pitches("R r/2 C R R") == [60]
  expect read("R" + " -".repeat(15) + " C4").notes[0].start == 16 * 12
  expect read("C R ".repeat(300)).rests.size == 300
}

test "each mistake in the rhythm is explained" {
  for word in ["C4/5", "C4/4.", "C4..", "C4/3.", "C4./2", "C4/", "C4/1", "C4/2/2", "R/8", "-/5"] {
    expect mistake("C4 {word}")
      == "“{word}” has an ending that isn't a length. Use /2, /3, /4, a dot, or /2 and a dot."
  }

  for word in ["/2", ".", "R4", "R#", "H/2"] {
    expect mistake("C4 - {word}").starts_with("“{word}” isn't a note.")
  }

  expect mistake("R R") == "A melody needs a note, and this has only rests."
  expect mistake("C4" + " -".repeat(15) + " -/4") == "A note can be held for up to 16 beats."
  expect mistake("C4 R" + " -".repeat(15) + " -/4") == "A rest can be held for up to 16 beats."
  expect mistake("C4" + " R".repeat(301)) == "A melody can have up to 300 rests, and this has 301."
}

test "notes begin where they were typed, and a dash counts in its own bar" {
  typed = read("R/2 G4/2 | E/3 D/3 C/3 R - | D. E/2 F | -/2 r/2 G", 3)
  expect typed.notes.map(it => rhythm.in_beats(it.start))
    == ["½", "1", "1⅓", "1⅔", "4", "5½", "6", "8"]
  expect typed.notes.map(it => typed.bar_at(it.start)) == [1, 2, 2, 2, 3, 3, 3, 4]
  expect typed.bars().map(bar => rhythm.in_beats(bar.length())) == ["1", "3", "3", "2"]
  expect typed.notes[6].length == 18 and typed.length == 9 * 12
}

test "the first wrong bar is named with its beats, unless the beats in a bar aren't given" {
  (text, refusal) = each(
    ("C4 | D E F G | C D E/2 F | G", "Bar 3 has 3½ beats, but should have 4."),
    ("C4 D E F G", "Bar 1 has 5 beats, but can have up to 4."),
    ("|| C4 | | D/3 | E | F", "Bar 2 has ⅓ beat, but should have 4."),
    ("C4 | D - - - - | E", "Bar 2 has 5 beats, but should have 4."),
    ("C4 | - R - - -/4 |", "Bar 2 has 4¼ beats, but can have up to 4."),
  )
  expect mistake(text, 4) == refusal and read(text).bar_ends.is_empty()
}

test "bar lines with no beats between them count as one, and those at the ends are ignored" {
  expect read("| C4 || D E F G | C |", 4).bar_ends == [12, 60, 72]
  expect read("C4 D", 4).bar_ends == [24]
  expect mistake("| |", 4) == "Type the melody as note names, such as C4 E4 G4."
}

test "each mistake is explained" {
  expect mistake(each("", " | , ")) == "Type the melody as note names, such as C4 E4 G4."
  expect mistake(each("- C4", "-/2 C4"))
    == "A dash holds the note or rest before it, so begin with one of those."
  expect mistake("C" + " -".repeat(16)) == "A note can be held for up to 16 beats."
  for word in ["H4", "C##4", "C44", "4", "é", "CD"] {
    expect mistake("C4 {word}").starts_with("“{word}” isn't a note.")
  }

  for word in ["C9", "Cb0", "B#8"] {
    expect mistake(word) == "“{word}” is out of range. Notes go from C0 to B8."
  }

  expect read("C ".repeat(300)).notes.size == 300
  expect mistake("C ".repeat(301)) == "A melody can have up to 300 notes, and this has 301."
}

type Beats = Int where 1 <= it <= 16

test "a melody that's written with the app's own names reads back" (
  first: (Pitch, Beats),
  rest: List<(Pitch, Beats)>,
) {
  notes = [first] + rest[..min(rest.size, max_notes - 1)]
  written = notes.map(note => pitch.name(note.0) + " -".repeat(note.1 - 1))
  expect pitches(written.join(" ")) == notes.map(note => Int(note.0))
  expect beats(written.join(" ")) == notes.map(note => F64(note.1))
}

test "any text is either read or explained" (text: Text) { expect not mistake(text).is_blank() }

fn words_in(text: Str) -> List<Text> { with_plain_signs(text).words().list().map(it => Text(it)) }

test "taking back the last sign leaves all the others, in any text of up to four characters" {
  characters: List<Text> = ["", "C", "♯", "-", "–", "—", "/", ".", "|", ",", " ", "\u{a0}", "\u{b}"]
  pairs = characters.flat_map(first => characters.map(second => first + second))
  for text in pairs.flat_map(first => pairs.map(second => first + second)) {
    var others = words_in(text)
    _ = others.pop()
    expect words_in(without_last_sign(text)) == others
  }
}
