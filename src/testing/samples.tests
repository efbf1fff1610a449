// The day that a scene starts on, and what its families type.
import time
import ../../share/rhythm { BeatsInBar, Tempo }
import ../tune { Details }

// A scene starts on this day, just after 09:00 UTC.
pub const today = "2027-03-01"

// ## Melodies
// None of these is shifted on the bells C4 D4 E4 F4 G4. A note's position is one less than its
// number.

// It lacks the C♯s of notes 2 and 6.
pub const melody = "C4 C#4 D4 E4 G4 C#4 C4 E4"

// It lacks the C♯ of note 2, and the F♯ of note 6.
pub const two_missing = "C4 C#4 D4 E4 G4 F#4 C4 E4 F4 G4"

// It lacks the C♯ of note 3, and its shortest gap is a quarter of a beat.
pub const short_and_long = "R C4/4 G4/4 R/2 C#4 - - -"

// ## A tune's details

pub fn details(notation: Str, title: Str = "Our song", day: Str = "2027-06-12") -> Details {
  Details { title, day: time.Date.parse(day) else panic("a bad date"), notation }
}

pub fn barred(typed: Str, beats_in_bar: BeatsInBar, tempo: Tempo = 100) -> Details {
  Details { ..details(typed), beats_in_bar, tempo }
}

// It lacks no note, and its shortest gap is a quarter of a beat.
pub const bridal = barred("C4 F/2. F/4 | F -", 2)
