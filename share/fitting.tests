import ./notation

pub fn tower(names: Str) -> Bells {
  typed = notation.read(names) catch _ { panic("those aren't note names") }
  Set.of(typed.notes.map(note => note.pitch))
}

fn fit(melody: Str, bells: Str) -> Int { best_shift(notation.read(melody).notes, tower(bells)) }

test "a melody that already fits isn't moved" { expect fit("C4 E G", "C4 D E F G A B C5 E G") == 0 }

test "a large shift with fewer missing notes beats a small one with more" {
  expect fit("C4 C#4 D4", "C4 D4 F5 F#5 G5") == 17
  expect fit("C6 C#6 D6", "C6 D6 F3 F#3 G3") == -31
}

test "a tie goes to the smallest shift, and then to the one that goes up" {
  expect fit("C4", "Bb3 Eb4") == -2
  expect fit("C4", "A3 D4") == 2
  expect fit("C4", "Bb3 D4") == 2
}

test "a note counts each time that it's played" {
  // Unshifted, one pitch is missing three times. Down 4, two pitches are missing once each.
  expect fit("C4 D4 F#4 F#4 F#4", "C4 D4 B4") == -4
  expect count_missing(notation.read("C4 D4 F#4 F#4 F#4").notes, 0, tower("C4 D4 B4")) == 3
}

test "the search reaches from the lowest note to the highest bell, and back" {
  expect fit("C0", "B8") == 107
  expect fit("B8", "C0") == -107
}

test "with no bells, the melody stays where it is" {
  expect best_shift(notation.read("C4 D4").notes, Set()) == 0
}

test "it agrees with sorting every shift" (melody: List<Note>, listed: List<Pitch>) {
  var ranked = List<(Int, Int, Int)>()
  for shift in -130..=130 {
    missing = melody.count(note => not listed.any(bell => bell == note.pitch + shift))
    ranked.push((missing, shift.abs(), -shift))
  }

  expect best_shift(melody, Set.of(listed)) == -ranked.sorted()[0].2
}
