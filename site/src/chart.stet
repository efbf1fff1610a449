// The chart on which a family compares its melody with what the bells will play.
import ../../share/fitting { Bells }
import ../../share/pitch
import ../../share/rhythm { beat }
import ./chart_layout { Placed }

const row_height = 15
const top_margin = 20  // for the numbers of the notes that change
const least_beat_width = 14
const widest_chart = 1000

// `sounding` is the position of the note that's being played.
pub view Chart(notes: List<Placed>, bells: Bells, is_lined_up: Bool, sounding: Int? = none) {
  var window_width = Window.size().0
  live lines = chart_layout.wrap(
    notes,
    beat * max(16, min(@window_width - 100, widest_chart) / least_beat_width),
  )
  live longest = @lines.map(line => chart_layout.length(line)).max() else 1

  task follow_window {
    loop {
      await Window.wait_for(["resize"])
      @window_width = Window.size().0
    }
  }

  <div
    class="chart"
    role="img"
    aria-label="The melody as it was typed, and as the bells will play it"
  >
    for i, line in @lines key i {
      <Line
        notes={line}
        ticks={max(@longest, 8 * beat)}
        bells={bells}
        is_lined_up={is_lined_up}
        sounding={sounding}
      />
    }
  </div>
}

// Lengths across are percentages, so that the drawing stretches and its text doesn't.
view Line(notes: List<Placed>, ticks: Int, bells: Bells, is_lined_up: Bool, sounding: Int?) {
  live rows = chart_layout.rows(notes, is_lined_up)
  live scale = Scale { ticks, highest: @rows.first() else 0 }
  live height = top_margin + @rows.size * row_height

  <div class="line">
    <svg class="axis" width="34" height={@height}>
      for row in @rows if notes.any(it => it.struck == row or it.original(is_lined_up) == row) {
        <text x="30" y={@scale.top(row) + 11}>{pitch.name(row)}</text>
      }
    </svg>
    <svg width="100%" height={@height}>
      for row in @rows {
        <rect
          class={if fitting.has_bell(bells, row) { "lane" } else { "lane no-bell" }}
          y={@scale.top(row)}
          width="100%"
          height={row_height - 1}
        />
      }
      for note in notes {
        <NoteMarks
          note={note}
          scale={@scale}
          is_lined_up={is_lined_up}
          is_sounding={sounding == note.position}
        />
      }
    </svg>
  </div>
}

data Scale { ticks: Int, highest: Int }

fn Scale.top(self, row: Int) -> Int { top_margin + (@highest - row) * row_height }
fn Scale.percent(self, ticks: Int) -> F64 { F64(ticks) * 100.0 / F64(@ticks) }

view NoteMarks(note: Placed, scale: Scale, is_lined_up: Bool, is_sounding: Bool) {
  live left = scale.percent(note.start)
  live width = scale.percent(note.length)
  live middle = @left + @width / 2.0
  live original_top = scale.top(note.original(is_lined_up))
  live struck_top = scale.top(note.struck)

  <g class="note {note.fate.name}" class.sounding={is_sounding}>
    <title>{describe(note)}</title>
    <rect class="column" x="{@left}%" width="{@width}%" height="100%" rx="4"/>
    if note.fate is not :kept {
      <text class="number" x="{@middle}%" y="13">"{note.position + 1}"</text>
    }
    if note.fate is :replaced {
      <line x1="{@middle}%" x2="{@middle}%" y1={@original_top + 7} y2={@struck_top + 7}/>
    }
    <rect
      class="original"
      x="{@left + 0.1}%"
      y={@original_top}
      width="{@width - 0.2}%"
      height="14"
      rx="4"
    />
    <rect
      class="struck"
      x="{@left + 0.4}%"
      y={@struck_top + 3}
      width="{@width - 0.8}%"
      height="8"
      rx="2"
    />
  </g>
}

fn describe(note: Placed) -> Text {
  opening = "Note {note.position + 1}, {pitch.name(note.typed)}:"
  match note.fate {
    :kept => "{opening} played as {pitch.name(note.struck)}"
    :missing => "{opening} there's no {pitch.name(note.struck)} bell"
    :replaced => "{opening} {pitch.name(note.struck)} replaces {pitch.name(note.shifted)}"
  }
}

pub view Legend(notes: [Placed]) {
  <ul class="legend">
    <li><span class="swatch original"></span>"The family's melody"</li>
    <li><span class="swatch kept"></span>"On the bells"</li>
    if notes.any(it => it.fate is :replaced) {
      <li><span class="swatch replaced"></span>"Replacement"</li>
    }
    if notes.any(it => it.fate is :missing) {
      <li><span class="swatch missing"></span>"Missing note"</li>
    }
    <li><span class="swatch no-bell"></span>"No bell at this pitch"</li>
  </ul>
}
