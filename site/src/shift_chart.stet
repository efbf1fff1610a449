// Shows why a shift was chosen, by how many notes it and its neighbors leave without a bell.
import ../../share/arrangement { Arrangement }
import ../../share/fitting { Bells, Shift }
import ../../share/pitch

const reach = 12

data Tried { key shift: Int, missing: Int }

// An octave each way, from 0 if that takes in the chosen shift, and otherwise from that shift.
fn neighbors(arranged: Arrangement, bells: Bells) -> List<Tried> {
  middle = if arranged.shift.abs() <= reach { 0 } else { Int(arranged.shift) }
  List
    .filled_by(2 * reach + 1, i => middle - reach + i)
    .filter_map(it => Shift.of(it))
    .map(shift => Tried {
      shift,
      missing: fitting.count_missing(arranged.melody.notes, shift, bells),
    })
}

pub view ShiftChart(arranged: Arrangement, bells: Bells) {
  live tried = neighbors(arranged, bells)
  live most = max(1, @tried.map(it => it.missing).max() else 0)

  <section class="stack why">
    <h2>"Why this shift"</h2>
    <p class="muted">
      "Every shift up and down was tried. The one with the fewest missing notes wins, and a tie goes to the smallest. These columns count the missing notes at each shift, in semitones."
    </p>
    <ol class="shifts">
      for it in @tried {
        <li
          class.chosen={it.shift == arranged.shift}
          title="Moved {pitch.distance_in_words(it.shift)}: {it.missing} missing"
        >
          <span class="count">"{it.missing}"</span>
          <span class="bar" style.height="{2 + it.missing * 70 / @most}px"></span>
          <span class="shift">
            if it.shift > 0 { "+{it.shift}" } else { "{it.shift}" }
          </span>
        </li>
      }
    </ol>
  </section>
}
