// Tunes to start from, which also show how a melody is written. All are in the public domain.
import ../../share/notation

pub table WellKnown | title: Str      | notation: Str {
  bridal_chorus     | "Bridal Chorus" | "F4 - - - Bb - - Bb | Bb - - - - - | F - - - C5 - - A4 | Bb - - - - -\nF4 - - - Bb - - Eb5 | Eb - - - D - - C | Bb4 - - - A - - Bb | C5 - - - - -"
  wedding_march     | "Wedding March" | "C5 - - - B4 - - F# | A - G - F - D - | C - - - D - G3 D4 | E - C E G C E G\nC5 - - - B4 - - F# | A - G - F - D - | C - - - E - D E | D - - - C - - -"
  ode_to_joy        | "Ode to Joy"    | "F#4 - F# - G - A - | A - G - F# - E - | D - D - E - F# - | F# - - E E - - -\nF#4 - F# - G - A - | A - G - F# - E - | D - D - E - F# - | E - - D D - - -"
  canon             | "Canon in D"    | "F#5 - E - D - C# - | B4 - A - B - C#5 - | D5 - C# - B4 - A - | G - F# - G - E -\nD4 F# A G F# D F# E | D B3 D4 A G B A G | F# - - -"
}

test "each one can be read" {
  for tune in WellKnown.all { expect notation.read(tune.notation).size > 16 }
}
