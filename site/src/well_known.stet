// Tunes to start from, which also show how a melody is written. All are in the public domain.
import ../../share/notation
import ../../share/rhythm { BeatsInBar, Tempo }

pub table WellKnown | title: Str      | notation: Str       | beats_in_bar: BeatsInBar | tempo: Tempo {
  bridal_chorus     | "Bridal Chorus" | bridal_chorus_notes | 2                        | 72
  wedding_march     | "Wedding March" | wedding_march_notes | 4                        | 140
  ode_to_joy        | "Ode to Joy"    | ode_to_joy_notes    | 4                        | 120
  canon             | "Canon in D"    | canon_notes         | 4                        | 60
}

const bridal_chorus_notes = """
  F4 Bb/2. Bb/4 | Bb - | F C5/2. A4/4 | Bb - |
  F4 Bb/2. Eb5/4 | Eb D/2. C/4 | Bb4 A/2. Bb/4 | C5 -
  """

const wedding_march_notes = """
  C5 - B4. F#/2 | A G F D | C - D G3/2. D4/4 | E C/2 E/2 G/2 C/2 E/2 G/2 |
  C5 - B4. F#/2 | A G F D | C - E D/2. E/4 | D - C -
  """

const ode_to_joy_notes = """
  F#4 F# G A | A G F# E | D D E F# | F#. E/2 E - |
  F#4 F# G A | A G F# E | D D E F# | E. D/2 D -
  """

const canon_notes = """
  F#5 E D C# | B4 A B C#5 | D5 C# B4 A | G F# G E |
  D4/2 F#/2 A/2 G/2 F#/2 D/2 F#/2 E/2 | D/2 B3/2 D4/2 A/2 G/2 B/2 A/2 G/2 | F# -
  """

test "each one can be read, and has the right beats in its bars" {
  read = WellKnown.all.map(tune => notation.read(tune.notation, tune.beats_in_bar))
  expect read.map(it => (it.notes.size, it.bars().size)) == [(18, 8), (31, 8), (30, 8), (33, 7)]
}
