// The bells to strike, in order, to print and take up the tower.
import icons { Icon }
import ../../share/arrangement { Arrangement }
import ../../share/fitting { Bells }
import ../../share/pitch
import ../../share/rhythm { beat }
import ./chart_layout

pub view PlayingSheet(arranged: Arrangement, bells: Bells) {
  <section class="stack">
    <div class="row">
      <h2>"The bells to strike"</h2>
      <button class="ghost small end" on.click={Window.print()}>
        <Icon name={icons.printer}/>"Print"
      </button>
    </div>
    <ol class="sheet">
      for note in chart_layout.place(arranged, bells) {
        <li class={note.fate.name}>
          <small>"{note.position + 1}"</small>
          <span>
            {pitch.name(note.struck)}
            {" –".repeat(note.length / beat - 1)}
          </span>
          if note.fate is not :kept { <small class="fate">{note.fate.name}</small> }
        </li>
      }
    </ol>
  </section>
}
