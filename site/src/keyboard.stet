// One octave of a keyboard. A key rings its note when it's pressed.
import ../../share/fitting { Bells }
import ../../share/pitch { Pitch }
import ./sound

pub type Keys =
  | plain
  | choosing(Bells)  // Each key switches its bell on or off.
  | showing(Bells)   // Only the keys that have a bell can be pressed.

pub view Octave(number: Int, keys: Keys, on.press: Pitch) {
  <div class="octave" role="group" aria-label="Octave {number}">
    for note in notes_in(number) {
      has_bell = match keys {
        :plain => none
        :choosing(bells) | :showing(bells) => some(bells.has(note))
      }
      <button
        type="button"
        class="plain key"
        class.black={pitch.is_black_key(note)}
        class.bell={has_bell == true}
        class.no-bell={has_bell == false}
        style.grid-column-start={columns[note % 12]}
        aria-label={pitch.name(note)}
        aria-pressed={if keys is :choosing(_) { has_bell }}
        disabled={keys is :showing(_) and has_bell == false}
        on.click={
          sound.ring(note)
          on.press(note)
        }
      >
        if pitch.is_black_key(note) { {pitch.letter(note)} } else { {pitch.name(note)} }
      </button>
    }
  </div>
}

// Where each key starts in the octave's grid, which has three columns for each white key.
const columns = [1, 3, 4, 6, 7, 10, 12, 13, 15, 16, 18, 19]

pub fn notes_in(octave: Int) -> List<Pitch> {
  List.filled_by(12, step => (octave + 1) * 12 + step).filter_map(it => Pitch.of(it))
}
