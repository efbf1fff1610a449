// Pitches are counted in semitones, as MIDI counts them, so middle C is 60.

pub const lowest = 12    // C0
pub const highest = 119  // B8

// A note that can be typed, or a bell. A shifted note may be outside this range, so that's an Int.
pub type Pitch = Int where lowest <= it <= highest

const letters: List<Text> = ["C", "C♯", "D", "E♭", "E", "F", "F♯", "G", "G♯", "A", "B♭", "B"]

pub fn name(pitch: Int) -> Text { "{letter(pitch)}{octave(pitch)}" }

pub fn letter(pitch: Int) -> Text { letters[pitch.floor_mod(12)] }

pub fn octave(pitch: Int) -> Int { pitch.floor_div(12) - 1 }

pub fn is_black_key(pitch: Int) -> Bool { pitch.floor_mod(12) is 1 | 3 | 6 | 8 | 10 }

// How far a note has moved, as in "up 2 semitones" or "down an octave".
pub fn distance_in_words(semitones: Int) -> Text {
  if semitones == 0 { return "not at all" }
  direction = if semitones > 0 { "up" } else { "down" }
  size = semitones.abs()
  if size == 12 { return "{direction} an octave" }
  if size % 12 == 0 { return "{direction} {size / 12} octaves" }
  "{direction} {size.with_noun("semitone", "semitones")}"
}

expect [60, 61, 70, 59, lowest, highest, 11].map(name)
  == ["C4", "C♯4", "B♭4", "B3", "C0", "B8", "B-1"]

expect [60, 61, 64, 65, 66].map(is_black_key) == [false, true, false, false, true]

expect [1, -5, 12, -24, 13].map(distance_in_words)
  == ["up 1 semitone", "down 5 semitones", "up an octave", "down 2 octaves", "up 13 semitones"]
