// One line on how a melody goes, for the tune's screen, its sheet and the form's preview.
import ../../share/melody { Melody }
import ../../share/rhythm { BeatsInBar, Tempo }

// What the family gave beside the melody.
pub data Pace { tempo: Tempo, beats_in_bar: BeatsInBar? }

pub view RhythmFacts(typed: Melody, pace: Pace) {
  live length = rhythm.on_a_clock(rhythm.seconds_of(typed.length, pace.tempo))

  <p class="rhythm">
    "Tempo {pace.tempo} beats a minute · "
    if pace.beats_in_bar is some(beats) { "{beats} beats in a bar · " }
    "Length {@length}"
  </p>
}
