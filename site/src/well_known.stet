// Tunes to start from, which also show how a melody is written. All are in the public domain.
import ../../share/notation

pub table WellKnown | title: Str      | notation: Str {
  bridal_chorus     | "Bridal Chorus" | bridal_chorus_notes
  wedding_march     | "Wedding March" | wedding_march_notes
  ode_to_joy        | "Ode to Joy"    | ode_to_joy_notes
  canon             | "Canon in D"    | canon_notes
}

const bridal_chorus_notes = """
  F4 - - - Bb - - Bb | Bb - - - - - | F - - - C5 - - A4 | Bb - - - - -
  F4 - - - Bb - - Eb5 | Eb - - - D - - C | Bb4 - - - A - - Bb | C5 - - - - -
  """

const wedding_march_notes = """
  C5 - - - B4 - - F# | A - G - F - D - | C - - - D - G3 D4 | E - C E G C E G
  C5 - - - B4 - - F# | A - G - F - D - | C - - - E - D E | D - - - C - - -
  """

const ode_to_joy_notes = """
  F#4 - F# - G - A - | A - G - F# - E - | D - D - E - F# - | F# - - E E - - -
  F#4 - F# - G - A - | A - G - F# - E - | D - D - E - F# - | E - - D D - - -
  """

const canon_notes = """
  F#5 - E - D - C# - | B4 - A - B - C#5 - | D5 - C# - B4 - A - | G - F# - G - E -
  D4 F# A G F# D F# E | D B3 D4 A G B A G | F# - - -
  """

test "each one can be read" {
  for tune in WellKnown.all { expect notation.read(tune.notation).notes.size > 16 }
}
