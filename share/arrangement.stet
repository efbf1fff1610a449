// A melody as the tower will play it: shifted, with replacements for the notes that have no bell.
import ./fitting { Bells, Shift, has_bell }
import ./melody { Melody }
import ./pitch { Pitch }

// The bell to strike in place of a note, by that note's position in the melody.
pub type Replacements = Map<Int, Pitch>

pub data Arrangement { melody: Melody, shift: Shift, replacements: Replacements = Map() }

pub fn Arrangement.new(take melody: Melody, bells: Bells) -> Arrangement {
  claim result.melody == melody and result.is_fitted_to(bells)
  claim fitting.is_best(result.melody.notes, result.shift, bells)

  Arrangement { shift: fitting.best_shift(melody.notes, bells), melody }
}

// The note at `position` after the shift, before any replacement.
pub fn Arrangement.shifted(self, position: Size) -> Int {
  require position < @melody.notes.size

  @melody.notes[position].pitch + @shift
}

// The bell that's struck for each note.
pub fn Arrangement.struck(self) -> List<Int> {
  claim result.size == @melody.notes.size
  claim every position, note in @melody.notes {
    if @replacements.get(position) is some(bell) {
      result[position] == bell
    } else {
      result[position] - note.pitch == @shift
    }
  }

  List.filled_by(@melody.notes.size, position => @struck_at(position))
}

pub fn Arrangement.struck_at(self, position: Size) -> Int {
  require position < @melody.notes.size

  if @replacements.get(position) is some(bell) { bell } else { @shifted(position) }
}

// How many notes still need a bell that the tower lacks.
pub fn Arrangement.unplayable_count(self, bells: Bells) -> Size {
  @struck().count(wanted => not has_bell(bells, wanted))
}

pub fn Arrangement.is_playable_on(self, bells: Bells) -> Bool {
  claim result == (every wanted in @struck() { fitting.is_in_tower(bells, wanted) })
  claim result == has_every_bell(self, bells)

  @unplayable_count(bells) == 0
}

// Whether there's a note at `position`, and the tower lacks it once it's shifted.
pub fn Arrangement.is_missing(self, position: Int, bells: Bells) -> Bool {
  0 <= position < @melody.notes.size and not has_bell(bells, @shifted(position))
}

// Whether this has the best shift for these bells, and replaces only missing notes, by real bells.
pub fn Arrangement.is_fitted_to(self, bells: Bells) -> Bool {
  claim if result { fitting.is_best(@melody.notes, @shift, bells) }
  claim result
    == (@shift == fitting.best_shift(@melody.notes, bells)
      and every position, bell in @replacements {
        0 <= position < @melody.notes.size
          and not fitting.is_in_tower(bells, @melody.notes[position].pitch + @shift)
          and bells.has(bell)
      })

  @shift == fitting.best_shift(@melody.notes, bells)
    and @replacements.all((position, bell) => @is_missing(position, bells) and bells.has(bell))
}

// Starts again with this melody and these bells, keeping each replacement that still stands for the
// same note in the same place.
pub fn Arrangement.refitted(self, take melody: Melody, bells: Bells) -> Arrangement {
  claim result.melody == melody and result.is_fitted_to(bells)
  claim every position, bell in result.replacements { @replacements.get(position) == bell }
  claim every position, bell in @replacements {
    result.replacements.has(position)
      == (result.shift == @shift
        and 0 <= position < min(@melody.notes.size, melody.notes.size)
        and melody.notes[position].pitch == @melody.notes[position].pitch
        and not fitting.is_in_tower(bells, melody.notes[position].pitch + @shift)
        and bells.has(bell))
  }

  // This is the harm: the player's work isn't lost when neither the melody nor the fit has changed.
  claim if melody == @melody and @is_fitted_to(bells) { result == self }

  fresh = Arrangement(melody, bells)
  if fresh.shift != @shift { return fresh }

  var kept = copy @replacements
  kept.retain((position, bell) => {
    fresh.is_missing(position, bells)
      and @melody.notes.get(position)?.pitch == fresh.melody.notes[position].pitch
      and bells.has(bell)
  })

  Arrangement { ..fresh, replacements: kept }
}

pub fn Arrangement.refitted_to(self, bells: Bells) -> Arrangement { @refitted(copy @melody, bells) }

// The brief's rule, for the claims.
pub spec fn has_every_bell(arranged: Arrangement, bells: Bells) -> Bool {
  every position, note in arranged.melody.notes {
    if arranged.replacements.get(position) is some(bell) {
      fitting.is_in_tower(bells, bell)
    } else {
      fitting.is_in_tower(bells, note.pitch + arranged.shift)
    }
  }
}
