// The bells to strike, in order, to print and take up the tower.
import icons { Icon }
import ../../share/arrangement { Arrangement }
import ../../share/fitting { Bells }
import ../../share/pitch
import ../../share/rhythm
import ./chart_layout
import ./rhythm_facts { Pace, RhythmFacts }
import ./timeline { Piece }

pub view PlayingSheet(arranged: Arrangement, bells: Bells, pace: Pace) {
  <section class="stack">
    <div class="row">
      <h2>"The bells to strike"</h2>
      <button class="ghost small end" on.click={Window.print()}>
        <Icon name={icons.printer}/>"Print"
      </button>
    </div>
    <RhythmFacts typed={arranged.melody} pace={pace}/>
    <ol class="sheet">
      for piece in timeline.pieces(chart_layout.place(arranged, bells), arranged.melody) {
        <Cell piece={piece}/>
      }
    </ol>
  </section>
}

view Cell(piece: Piece) {
  if piece.note is some(note) {
    <li class={note.fate.name}>
      <small>"{note.position + 1}"</small>
      <span>{pitch.name(note.struck)}</span>
      if note.fate is not :kept { <small class="fate">{note.fate.name}</small> }
      <small class="length">{rhythm.in_words(piece.length)}</small>
    </li>
  } else {
    <li class="rest">
      <span>"Rest"</span>
      <small class="length">{rhythm.in_words(piece.length)}</small>
    </li>
  }
}
