// Finds the shift that fits a melody best to the tower's bells.
import ./melody { Note }
import ./pitch { Pitch }

pub type Bells = Set<Pitch>

// Any larger shift takes every note past the last possible bell.
pub const widest_shift = pitch.highest - pitch.lowest

// In semitones, where a positive shift is up.
pub type Shift = Int where -widest_shift <= it <= widest_shift

pub fn has_bell(bells: Bells, wanted: Int) -> Bool {
  claim result == is_in_tower(bells, wanted)

  Pitch.of(wanted) is some(bell) and bells.has(bell)
}

// A note counts each time that it's played.
pub fn count_missing(melody: [Note], shift: Shift, bells: Bells) -> Size {
  claim result == missing_at(melody, shift, bells)

  melody.count(note => not has_bell(bells, note.pitch + shift))
}

pub fn best_shift(melody: [Note], bells: Bells) -> Shift {
  claim is_best(melody, result, bells)

  // This is the harm: no note has to change if the tower could play the whole melody somewhere.
  claim every other: Int {
    if missing_at(melody, other, bells) == 0 { missing_at(melody, result, bells) == 0 }
  }

  // Working outward from 0, and moving only for a better fit, gives a tie to the smallest shift.
  var best: Shift = 0, fewest = count_missing(melody, 0, bells)
  for size in 1..=widest_shift {
    invariant fewest == missing_at(melody, best, bells) and best.abs() < size
    invariant every other in (1 - size)..size { other == best or beats(melody, best, other, bells) }

    (up, down) = (count_missing(melody, size, bells), count_missing(melody, -size, bells))
    if up < fewest { (best, fewest) = (size, up) }
    if down < fewest { (best, fewest) = (-size, down) }
  }

  best
}

// Rhythm makes no difference to the fit.
pub proof fn only_pitches_count(one: [Note], other: [Note], bells: Bells) {
  require one.map(note => note.pitch) == other.map(note => note.pitch)
  claim best_shift(one, bells) == best_shift(other, bells)

  prove every shift: Int {
    missing_at(one, shift, bells) == missing_at(other, shift, bells)
  }
}

// ## The brief's rule, for the claims

pub spec fn is_in_tower(bells: Bells, wanted: Int) -> Bool {
  any bell in bells { bell == wanted }
}

spec fn missing_at(melody: [Note], shift: Int, bells: Bells) -> Int {
  melody.count(note => not is_in_tower(bells, note.pitch + shift))
}

// This is about every whole number, and not just the shifts that the search tries.
pub spec fn is_best(melody: [Note], shift: Int, bells: Bells) -> Bool {
  every other: Int { other == shift or beats(melody, shift, other, bells) }
}

spec fn beats(melody: [Note], shift: Int, other: Int, bells: Bells) -> Bool {
  (mine, theirs) = (missing_at(melody, shift, bells), missing_at(melody, other, bells))
  wins_tie = shift.abs() < other.abs() or (shift == -other and shift > 0)
  mine < theirs or (mine == theirs and wins_tie)
}
