// A player's first screen, with every family's tunes.
import fields
import locale
import time
import extra/data_table { DataTable }
import ../../share/pitch
import ../../share/rhythm
import ../../src/tune { Stage }
import ../../src/tunes { Summary }
import ./stages { MessageBadge, StageBadge }

pub view PlayerHome(listed: List<Summary>, has_bells: Bool) {
  <hgroup>
    <h1>"Commissions"</h1>
    <p>"Those that need you come first, and then the soonest."</p>
  </hgroup>
  if not has_bells {
    <div class="alert warning row">
      "No tune can be fitted until the tower's bells are listed."
      <a class="button primary end" href="/bells">"List the bells"</a>
    </div>
  }
  <dl class="stats">
    <div><dt>"Need you"</dt><dd>"{listed.count(it => needs_player(it.stage))}"</dd></div>
    <div><dt>"With families"</dt><dd>"{listed.count(it => it.stage is :ready)}"</dd></div>
    <div><dt>"To play"</dt><dd>"{listed.count(it => it.stage is :approved)}"</dd></div>
  </dl>
  if listed.is_empty() {
    <p class="empty">"No commissions yet. Invite a family under People."</p>
  } else {
    <Commissions listed={listed}/>
  }
}

fn needs_player(stage: Stage) -> Bool { stage is :needs_replacements | :changes_asked }

data Row {
  id: Text,
  title: Text,
  occasion: Text,
  family: Text,
  day: time.Date,
  seconds: Int,
  shift: Int,
  changes: Int,
  stage: Stage,
  approval: Int?,
  has_new_message: Bool,
}

Row is fields.Fields

view Commissions(listed: List<Summary>) {
  live in_order = listed.sorted_by(it => (it.stage is :played, not needs_player(it.stage), it.day))
  live rows = @in_order.map(it => Row {
    id: it.id,
    title: it.title,
    occasion: it.occasion,
    family: it.family,
    day: it.day,
    seconds: it.seconds,
    shift: it.shift,
    changes: it.changes,
    stage: it.stage,
    approval: it.approval,
    has_new_message: it.has_new_message,
  })

  live stage_options = Stage.all.map(stage => data_table.FilterOption {
    value: stage.name,
    label: stages.stage_label(stage, is_own: false),
  })

  live columns = [
    data_table.column("title", "Tune", also_shows: ["occasion"]),
    data_table.column("family", "Family"),
    data_table.column("day", "Day", searchable: false),
    data_table.column("seconds", "Length", searchable: false),
    data_table.column("shift", "Shift", searchable: false),
    data_table.column("changes", "Notes that change", numeric: true, searchable: false),
    data_table.column("stage", "Stage", filter: true, options: @stage_options),
  ]
  live table = data_table.table(@rows, row => row.id, @columns)

  <DataTable table={@table} label="Commissions">
    view cell(row, field) {
      match field {
        "title" => <div>
          <a class="row-link" href="/tunes/{row.id}">{row.title}</a>
          <small class="muted">{row.occasion}</small>
        </div>
        "day" => "{locale.date(row.day)}"
        "seconds" => "{rhythm.on_a_clock(row.seconds)}"
        "shift" => "{if row.shift == 0 { "none" } else { pitch.distance_in_words(row.shift) }}"
        "stage" => <div class="row">
          <StageBadge stage={row.stage} is_own={false}/>
          if row.stage is :approved and row.approval is some(number) and number > 1 {
            <span class="badge warning">"Approved again (no. {number})"</span>
          }
          if row.has_new_message { <MessageBadge/> }
        </div>
        else => "{@table.cell_text(row, field)}"
      }
    }
  </DataTable>
}
