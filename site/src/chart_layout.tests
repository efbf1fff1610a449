import ../../share/notation

// Up 2, its notes are D4, E♭4, E4 and G4. The tower has only D4, E4 and F4.
fn sample() -> List<Placed> {
  var arranged = Arrangement { melody: notation.read("C4 - C#4 D4 - - F4"), shift: 2 }
  arranged.replacements[3] = 65
  place(arranged, Set.of([62, 64, 65]))
}

test "each note starts when the last one ends, and is kept, missing or replaced" {
  expect sample().map(it => (it.start, it.length)) == [(0, 24), (24, 12), (36, 36), (72, 12)]
  expect sample().map(it => it.struck) == [62, 63, 64, 65]
  expect sample().map(it => it.fate) == [:kept, :missing, :kept, :replaced]
}

test "the rows cover both melodies" {
  expect rows(sample(), is_lined_up: true) == [67, 66, 65, 64, 63, 62]
  expect rows(sample(), is_lined_up: false) == [65, 64, 63, 62, 61, 60]
}
