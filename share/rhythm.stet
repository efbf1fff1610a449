// Time is counted in ticks. A beat has twelve, so that its halves, thirds and quarters are exact.

pub const beat = 12
pub const max_beats = 16

// How long a note or a rest lasts.
pub type Length = Int where 1 <= it <= max_beats * beat

// The lengths that can be typed, by the ending that follows a note, a rest or a dash.
pub table Ending | text: Str | length: Length {
  quarter        | "/4"      | 3
  third          | "/3"      | 4
  half           | "/2"      | 6
  three_quarters | "/2."     | 9
  whole          | ""        | 12
  dotted         | "."       | 18
}

// By the ticks that are left over after the whole beats.
const fractions: List<Text> = [
  "", " 1/12", "⅙", "¼", "⅓", " 5/12", "½", " 7/12", "⅔", "¾", "⅚", " 11/12",
]

// The number of beats, as in "1½".
pub fn in_beats(ticks: Int) -> Text {
  fraction = fractions[ticks.floor_mod(beat)]
  if 0 < ticks < beat { fraction.trim() } else { "{ticks / beat}{fraction}" }
}

pub fn in_words(ticks: Int) -> Text {
  "{in_beats(ticks)} {if ticks <= beat { "beat" } else { "beats" }}"
}

expect [3, 4, 7, 9, 12, 18, 20, 24, 43].map(in_words) == [
  "¼ beat", "⅓ beat", "7/12 beat", "¾ beat", "1 beat", "1½ beats", "1⅔ beats", "2 beats",
  "3 7/12 beats",
]

// ## Tempo and bars

// A form shows the message that follows each `where`.
pub type Tempo = Int
  where 30 <= it <= 360, "Enter a tempo from 30 to 360, as a whole number of beats a minute."

pub type BeatsInBar = Int
  where 2 <= it <= 12, "Enter from 2 to 12 beats in a bar, as a whole number, or leave it blank."

pub fn time_of(ticks: Int, tempo: Tempo) -> Duration {
  // Every length is stretched alike, to the microsecond.
  claim if 0 <= ticks <= max_beats * beat { result.micros() == 60_000_000 * ticks / (12 * tempo) }

  1m * ticks / (beat * tempo)
}

// This rounds up.
pub fn seconds_of(ticks: Int, tempo: Tempo) -> Int {
  claim (result - 1) * tempo * 12 < ticks * 60 <= result * tempo * 12

  (ticks * 60).ceil_div(beat * tempo)
}

pub fn on_a_clock(seconds: Int) -> Text { "{seconds / 60}:{(seconds % 60).zero_pad(2)}" }

expect [(96, 60), (108, 100), (3, 360), (1800, 100)].map(it => seconds_of(it.0, Tempo(it.1)))
  == [8, 6, 1, 90]

expect [8, 60, 65, 3725].map(on_a_clock) == ["0:08", "1:00", "1:05", "62:05"]
