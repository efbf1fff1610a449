// One line on how a melody goes, for the tune's screen, its sheet and the form's preview.
import ../../share/melody { Melody }
import ../../share/rhythm { Tempo }

pub view RhythmFacts(typed: Melody, tempo: Tempo) {
  live length = rhythm.on_a_clock(rhythm.seconds_of(typed.length, tempo))

  <p class="rhythm">"Tempo {tempo} beats a minute · Length {@length}"</p>
}
