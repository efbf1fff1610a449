import ./notation
import ./rhythm { Ending }

fn tempo_of(text: Str, typed: Tempo, limit: Limit?) -> Tempo {
  slowed_tempo(notation.read(text).notes, typed, limit) else typed
}

test "the shortest gap counts the rests between strikes, and not the last note's length" {
  expect tempo_of("C4/4 R/2. D/4 R/2. E/4", 360, 200) == 200
  expect tempo_of("C4 D/4", 360, 200) == 200
  expect tempo_of("R/4 C4/4 -/4 D R/4", 360, 200) == 100
}

test "the tempo is rounded down" {
  expect tempo_of("C4/3 D/3 E/3", 360, 200) == 66
  expect tempo_of("C4/4 D", 100, 120) == 30
  expect tempo_of("C4/4 D", 360, 1_439) == 359
}

test "a tune isn't slowed if it has one note, if there's no limit, or if it's just at the limit" {
  expect slowed_tempo(notation.read("R/4 C4/4").notes, 360, 120) is none
  quickest = notation.read("C4/4 D/4").notes
  expect slowed_tempo(quickest, 360, none) is none and slowed_tempo(quickest, 360, 1_440) is none
  expect slowed_tempo(quickest, 50, 200) is none and slowed_tempo(quickest, 51, 200) == 50
}

type Word = note | rest | dash

// So few that nothing is held for over 16 beats.
type Words = List<(Word, Ending)> where it.size <= 9

// The model goes by the typed words, and slows down a beat at a time until the tower can keep up.
test "any melody goes at the fastest tempo that the family and the tower both allow" (
  first: Ending,
  words: Words,
  typed: Tempo,
  limit: Limit,
) {
  var text = "C{first.text}", since_strike = Int(first.length), model = Int(typed)
  for (word, ending) in words {
    text.add(" {["D", "R", "-"][Int(word)]}{ending.text}")
    if word is :note {
      while model * 12 > limit * since_strike { model -= 1 }
      since_strike = 0
    }

    since_strike += ending.length
  }

  notes = notation.read(text).notes
  expect slowed_tempo(notes, typed, limit) == if model == typed { none } else { Tempo(model) }
}
