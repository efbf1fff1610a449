// Time is counted in ticks. A beat has twelve, so that its halves, thirds and quarters are exact.

pub const beat = 12
pub const max_beats = 16

// How long a note or a rest lasts.
pub type Length = Int where 1 <= it <= max_beats * beat

// The lengths that can be typed, by the ending that follows a note, a rest or a dash.
pub table Ending | text: Str | length: Length {
  quarter        | "/4"      | 3
  third          | "/3"      | 4
  half           | "/2"      | 6
  three_quarters | "/2."     | 9
  whole          | ""        | 12
  dotted         | "."       | 18
}

// By the ticks that are left over after the whole beats.
const fractions: List<Text> = [
  "", " 1/12", "⅙", "¼", "⅓", " 5/12", "½", " 7/12", "⅔", "¾", "⅚", " 11/12",
]

// The number of beats, as in "1½".
pub fn in_beats(ticks: Int) -> Text {
  fraction = fractions[ticks.floor_mod(beat)]
  if 0 < ticks < beat { fraction.trim() } else { "{ticks / beat}{fraction}" }
}

pub fn in_words(ticks: Int) -> Text {
  "{in_beats(ticks)} {if ticks <= beat { "beat" } else { "beats" }}"
}

expect [3, 4, 7, 9, 12, 18, 20, 24, 43].map(in_words) == [
  "¼ beat", "⅓ beat", "7/12 beat", "¾ beat", "1 beat", "1½ beats", "1⅔ beats", "2 beats",
  "3 7/12 beats",
]
