// The two usual ways to stand in for a missing note. The player has the choice.
import ../../share/compass
import ../../share/fitting { Bells }
import ../../share/pitch { Pitch }

// Of two that are equally near, the lower comes first.
pub fn nearest_first(missing: Int, bells: Bells) -> List<Pitch> {
  compass.in_order(bells).sorted_by(bell => (bell - missing).abs())
}

pub fn is_same_note(bell: Pitch, missing: Int) -> Bool { (bell - missing) % 12 == 0 }

pub table Suggestion | label: Str {
  nearest            | "Use the nearest bells"
  other_octave       | "Use other octaves"
}

// If no octave has the note, this gives the nearest bell.
pub fn Suggestion.bell_for(self, missing: Int, bells: Bells) -> Pitch? {
  candidates = nearest_first(missing, bells)
  if self is :other_octave
      and candidates.first_where(it => is_same_note(it, missing)) is some(bell) {
    return bell
  }

  candidates.first()
}

test "each suggestion picks the bell that a player would expect" {
  bells: Bells = Set.of([37, 60, 62, 64, 73])
  expect [61, 63, 70].map(it => Suggestion.nearest.bell_for(it, bells)) == [60, 62, 73]
  expect [61, 49, 63].map(it => Suggestion.other_octave.bell_for(it, bells)) == [73, 37, 62]
  expect Suggestion.nearest.bell_for(60, Set()) is none
}
