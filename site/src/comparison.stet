// Both melodies on a chart, with a sentence on how they differ and buttons to hear them.
import ../../share/arrangement { Arrangement }
import ../../share/fitting { Bells }
import ../../share/pitch
import ./chart { Chart, Legend }
import ./chart_layout { Placed }
import ./playback { PlaybackControls, playback }
import ./rhythm_facts { Pace, RhythmFacts }
import ./timeline

pub view Comparison(arranged: Arrangement, bells: Bells, pace: Pace) {
  var is_lined_up = true
  live notes = chart_layout.place(arranged, bells)
  live pieces = timeline.pieces(@notes, arranged.melody)
  live player = playback(@pieces, pace.tempo())

  <section class="card stack comparison">
    <div class="row">
      <hgroup>
        <h2>"The two melodies"</h2>
        <p class="summary">"{shift_in_words(arranged.shift)} {changes_in_words(@notes)}"</p>
        <RhythmFacts typed={arranged.melody} pace={pace}/>
      </hgroup>
      if arranged.shift != 0 {
        <div class="segmented end" role="group" aria-label="How to draw them">
          <button type="button" aria-pressed={@is_lined_up} on.click={@is_lined_up = true}>
            "Lined up"
          </button>
          <button type="button" aria-pressed={not @is_lined_up} on.click={@is_lined_up = false}>
            "At true pitch"
          </button>
        </div>
      }
    </div>
    <PlaybackControls player={@player}/>
    <Chart
      pieces={@pieces}
      typed={arranged.melody}
      bells={bells}
      is_lined_up={@is_lined_up}
      sounding={@player.sounding}
    />
    <Legend notes={@notes}/>
  </section>
}

fn shift_in_words(shift: Int) -> Text {
  if shift == 0 { return "It's played at the pitch that was typed." }
  "Every note moves {pitch.distance_in_words(shift)}."
}

fn changes_in_words(notes: [Placed]) -> Text {
  (missing, replaced) =
    (notes.count(it => it.fate is :missing), notes.count(it => it.fate is :replaced))
  if missing + replaced == 0 { return "The tower has a bell for every note." }
  of_all = "Of its {notes.size.with_noun("note", "notes")},"
  (lacking, changed) = (
    missing.with_noun("has no bell", "have no bell"),
    replaced.with_noun("is replaced", "are replaced"),
  )
  if replaced == 0 { return "{of_all} {lacking}." }
  if missing == 0 { "{of_all} {changed}." } else { "{of_all} {changed} and {lacking}." }
}
