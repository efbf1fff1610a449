// One line on how a melody goes, for the tune's screen, its sheet and the form's preview.
import ../../share/melody { Melody }
import ../../share/rhythm { BeatsInBar, Tempo }

// What the family gave beside the melody, and the tempo that the tower's limit slows it to.
pub data Pace { typed_tempo: Tempo, slowed_to: Tempo?, beats_in_bar: BeatsInBar? }

pub fn Pace.tempo(self) -> Tempo { @slowed_to else @typed_tempo }

pub view RhythmFacts(typed: Melody, pace: Pace) {
  live length = rhythm.on_a_clock(rhythm.seconds_of(typed.length, pace.tempo()))

  <p class="rhythm">
    "Tempo {pace.tempo()} beats a minute"
    if pace.slowed_to is not none { ", slowed from {pace.typed_tempo} for the bells" }
    " · "
    if pace.beats_in_bar is some(beats) { "{beats} beats in a bar · " }
    "Length {@length}"
  </p>
}
