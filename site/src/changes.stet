// The table of the notes that have to change, in which a player chooses their replacements.
import fields
import extra/data_table
import ../../share/arrangement { Arrangement }
import ../../share/fitting { Bells }
import ../../share/pitch { Pitch }
import ./chart_layout
import ./suggestions

pub data Choice { position: Int, bell: Pitch? }

data Row { position: Int, bar: Int, typed: Int, shifted: Int, bell: Pitch? }

Row is fields.Fields

// The cells are drawn below, so these name no field of a Row.
const columns = [
  data_table.column("number", "Note", sortable: false, has_data: false),
  data_table.column("in_bar", "Bar", sortable: false, has_data: false),
  data_table.column("as_typed", "As typed", sortable: false, has_data: false),
  data_table.column("needs", "Would need", sortable: false, has_data: false),
  data_table.column("replacement", "Replaced by", sortable: false, has_data: false),
]

pub view ChangesTable(arranged: Arrangement, bells: Bells, is_editable: Bool, on.choose: Choice) {
  live rows = chart_layout.place(arranged, bells).filter(it => it.fate is not :kept).map(it => Row {
    position: it.position,
    bar: arranged.melody.bar_at(it.start),
    typed: it.typed,
    shifted: it.shifted,
    bell: arranged.replacements.get(it.position),
  })

  live has_bars = not arranged.melody.bar_ends.is_empty()
  live shown_columns = columns.filter(column => @has_bars or column.field != "in_bar")
  live table = data_table.table(@rows, row => "{row.position}", @shown_columns)

  if @rows.is_empty() {
    <p class="muted">"None. The bells can play every note."</p>
  } else {
    <data_table.Table table={@table} label="Notes that change" cards={false} class="changes">
      view cell(row, field) {
        match field {
          "number" => <strong class={if row.bell is none { "missing" } else { "replaced" }}>
            "{row.position + 1}"
          </strong>
          "in_bar" => "{row.bar}"
          "as_typed" => "{pitch.name(row.typed)}"
          "needs" => "{pitch.name(row.shifted)}"
          else => if is_editable {
            <BellPicker
              row={row}
              bells={bells}
              on.pick={on.choose(Choice { position: row.position, bell: value })}
            />
          } else if row.bell is some(bell) {
            {describe(bell, row.shifted)}
          } else {
            <span class="muted">"Not chosen yet"</span>
          }
        }
      }
    </data_table.Table>
    if @table.page_count > 1 { <data_table.Footer table={@table}/> }
  }
}

view BellPicker(row: Row, bells: Bells, on.pick: Pitch?) {
  live candidates = suggestions.nearest_first(row.shifted, bells)
  live octaves = @candidates.filter(bell => suggestions.is_same_note(bell, row.shifted))

  <select aria-label="Bell for note {row.position + 1}" value={row.bell} on.change={on.pick(value)}>
    <option value="">"Choose a bell"</option>
    if not @octaves.is_empty() {
      <optgroup label="The same note in another octave">
        for bell in @octaves {
          <option value={bell}>{describe(bell, row.shifted)}</option>
        }
      </optgroup>
    }
    <optgroup label="Other bells, nearest first">
      for bell in @candidates if not @octaves.has(bell) {
        <option value={bell}>{describe(bell, row.shifted)}</option>
      }
    </optgroup>
  </select>
}

fn describe(bell: Int, missing: Int) -> Text {
  "{pitch.name(bell)}, {pitch.distance_in_words(bell - missing)}"
}
