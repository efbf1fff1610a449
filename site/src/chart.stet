// The chart on which a family compares its melody with what the bells will play.
import ../../share/fitting { Bells }
import ../../share/melody { Melody, Span }
import ../../share/pitch
import ../../share/rhythm { beat }
import ./chart_layout { Placed }
import ./chart_lines
import ./timeline { Piece }

const row_height = 15
const number_height = 14  // for each row of the numbers of the notes that change
const least_note_width = 14
const widest_chart = 1000
const width_on_paper = 520

// `sounding` is the position of the note that's being played.
pub view Chart(
  pieces: List<Piece>,
  typed: Melody,
  bells: Bells,
  is_lined_up: Bool,
  sounding: Int? = none,
) {
  var window_width = Window.size().0
  live width = min(@window_width - 100, widest_chart)
  live room = chart_lines.shortest(pieces, typed) * max(16, @width / least_note_width)
  live lines = chart_lines.wrap(pieces, typed, @room)
  live ticks = max(@lines.map(line => line.length()).max() else 0, min(8 * beat, @room))

  // A printout keeps the screen's lines, so their numbers need room at either width.
  live pixels_per_tick = F64(max(100, min(@width - 20, width_on_paper))) / F64(@ticks)

  task follow_window {
    loop {
      await Window.wait_for(["resize"])
      @window_width = Window.size().0
    }
  }

  <div
    class="chart"
    role="img"
    aria-label="The melody as it was typed, and as the bells will play it"
  >
    for i, line in @lines key i {
      <Line
        span={line}
        pieces={timeline.within(pieces, line)}
        bar_lines={typed.bar_ends.filter(at => line.start < at <= line.end and at < typed.length)}
        ticks={@ticks}
        pixels_per_tick={@pixels_per_tick}
        bells={bells}
        is_lined_up={is_lined_up}
        sounding={sounding}
      />
    }
  </div>
}

// Lengths across are percentages, so that the drawing stretches and its text doesn't.
view Line(
  span: Span,
  pieces: List<Piece>,
  bar_lines: List<Int>,
  ticks: Int,
  pixels_per_tick: F64,
  bells: Bells,
  is_lined_up: Bool,
  sounding: Int?,
) {
  live notes = pieces.filter_map(piece => piece.note)
  live rows = chart_layout.rows(@notes, is_lined_up)
  live number_rows = chart_lines.number_rows(pieces, pixels_per_tick)
  live margin = 20 + (@number_rows.values().max() else 0) * number_height
  live scale = Scale { start: span.start, ticks, margin: @margin, highest: @rows.first() else 0 }
  live height = @margin + max(1, @rows.size) * row_height
  live lane_width = @scale.percent(span.length())

  <div class="line">
    <svg class="axis" width="34" height={@height}>
      for row in @rows if @notes.any(it => it.struck == row or it.original(is_lined_up) == row) {
        <text x="30" y={@scale.top(row) + 11}>{pitch.name(row)}</text>
      }
    </svg>
    <svg width="100%" height={@height}>
      for row in @rows {
        <rect
          class={if fitting.has_bell(bells, row) { "lane" } else { "lane no-bell" }}
          y={@scale.top(row)}
          width="{@lane_width}%"
          height={row_height - 1}
        />
      }
      if @rows.is_empty() {
        <rect class="lane" y={@margin} width="{@lane_width}%" height={row_height - 1}/>
      }
      for at in bar_lines {
        x = @scale.left(at)
        <line class="bar-line" x1="{x}%" x2="{x}%" y1={@margin - 4} y2={@height + 3}/>
      }
      for piece in pieces {
        note = piece.note else continue
        <NoteMarks
          note={note}
          piece={piece}
          number_row={@number_rows.get(note.position)}
          scale={@scale}
          is_lined_up={is_lined_up}
          is_sounding={sounding == note.position}
        />
      }
    </svg>
  </div>
}

data Scale { start: Int, ticks: Int, margin: Int, highest: Int }

fn Scale.top(self, row: Int) -> Int { @margin + (@highest - row) * row_height }
fn Scale.left(self, time: Int) -> F64 { @percent(time - @start) }
fn Scale.percent(self, ticks: Int) -> F64 { F64(ticks) * 100.0 / F64(@ticks) }

// `piece` is the part of the note that's on this line.
view NoteMarks(
  note: Placed,
  piece: Piece,
  number_row: Int?,
  scale: Scale,
  is_lined_up: Bool,
  is_sounding: Bool,
) {
  live left = scale.left(piece.start)
  live width = scale.percent(piece.length)
  live middle = @left + @width / 2.0
  live original_top = scale.top(note.original(is_lined_up))
  live struck_top = scale.top(note.struck)

  <g
    class="{if piece.is_held() { "held" } else { "note" }} {note.fate.name}"
    class.sounding={is_sounding}
  >
    <title>{describe(note)}</title>
    <rect class="column" x="{@left}%" width="{@width}%" height="100%" rx="4"/>
    if number_row is some(row) {
      <text class="number" x="{@middle}%" y={scale.margin - 7 - row * number_height}>
        "{note.position + 1}"
      </text>
    }
    if note.fate is :replaced {
      <line x1="{@middle}%" x2="{@middle}%" y1={@original_top + 7} y2={@struck_top + 7}/>
    }
    <rect
      class="original"
      x="{@left + 0.1}%"
      y={@original_top}
      width="{@width - 0.2}%"
      height="14"
      rx="4"
    />
    <rect
      class="struck"
      x="{@left + 0.4}%"
      y={@struck_top + 3}
      width="{@width - 0.8}%"
      height="8"
      rx="2"
    />
  </g>
}

fn describe(note: Placed) -> Text {
  opening = "Note {note.position + 1}, {pitch.name(note.typed)}:"
  match note.fate {
    :kept => "{opening} played as {pitch.name(note.struck)}"
    :missing => "{opening} there's no {pitch.name(note.struck)} bell"
    :replaced => "{opening} {pitch.name(note.struck)} replaces {pitch.name(note.shifted)}"
  }
}

pub view Legend(notes: [Placed]) {
  <ul class="legend">
    <li><span class="swatch original"></span>"The family's melody"</li>
    <li><span class="swatch kept"></span>"On the bells"</li>
    if notes.any(it => it.fate is :replaced) {
      <li><span class="swatch replaced"></span>"Replacement"</li>
    }
    if notes.any(it => it.fate is :missing) {
      <li><span class="swatch missing"></span>"Missing note"</li>
    }
    <li><span class="swatch no-bell"></span>"No bell at this pitch"</li>
  </ul>
}
