// The bells to strike, in order, to print and take up the tower.
import icons { Icon }
import ../../share/arrangement { Arrangement }
import ../../share/fitting { Bells }
import ../../share/pitch
import ../../share/rhythm
import ./chart_layout
import ./rhythm_facts { Pace, RhythmFacts }
import ./timeline { Piece }

// `approval` is the number of the one that this version has, by which an old printout can be told.
pub view PlayingSheet(arranged: Arrangement, bells: Bells, pace: Pace, approval: Int?) {
  live pieces = timeline.pieces(chart_layout.place(arranged, bells), arranged.melody)
  live bars = arranged.melody.bars()

  <section class="stack">
    <div class="row">
      <h2>"The bells to strike"</h2>
      <button class="ghost small end" on.click={Window.print()}>
        <Icon name={icons.printer}/>"Print"
      </button>
    </div>
    <p class="approval">
      if approval is some(number) { "Approval no. {number}" } else { "Not approved" }
    </p>
    <RhythmFacts typed={arranged.melody} pace={pace}/>
    <div class="sheet">
      if @bars.is_empty() { <Run pieces={@pieces}/> }
      for i, bar in @bars {
        <div class="bar">
          <h3>"Bar {i + 1}"</h3>
          <Run pieces={timeline.within(@pieces, bar)}/>
        </div>
      }
    </div>
  </section>
}

view Run(pieces: List<Piece>) {
  <ol>
    for piece in pieces {
      <li class={piece.note?.fate.name else "rest"} class.held={piece.is_held()}>
        match piece.note {
          none => <span>"Rest"</span>
          some(note) if piece.is_held() => <span>"Hold {pitch.name(note.struck)}"</span>
          some(note) => {
            <small>"{note.position + 1}"</small>
            <span>{pitch.name(note.struck)}</span>
            if note.fate is not :kept { <small class="fate">{note.fate.name}</small> }
          }
        }
        <small class="length">
          {rhythm.in_words(piece.length)}
          if piece.note is some(note) and note.length > piece.length and not piece.is_held() {
            ", {rhythm.in_beats(note.length)} in all"
          }
        </small>
      </li>
    }
  </ol>
}
