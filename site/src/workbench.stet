// The chart and the notes that change. A player's choices show on the chart, and can be heard,
// before they're sent.
import calls
import ../../share/fitting { Bells }
import ../../src/tunes { ShownTune }
import ./changes { ChangesTable }
import ./choosing { choosing }
import ./comparison { Comparison }
import ./playing_sheet { PlayingSheet }
import ./rhythm_facts { Pace }
import ./shift_chart { ShiftChart }
import ./suggestions { Suggestion }

// `children` go beside the table of changes.
pub view Workbench(tune: ShownTune, bells: Bells, choices: choosing, children: view()) {
  live pace = Pace {
    typed_tempo: tune.details.tempo,
    slowed_to: tune.slowed_to,
    beats_in_bar: tune.details.beats_in_bar,
  }

  <Comparison arranged={choices.arranged} bells={bells} pace={@pace}/>
  <div class="workbench">
    <div class="stack sections">
      <NotesThatChange tune={tune} bells={bells} choices={choices}/>
      <PlayingSheet
        arranged={tune.arrangement}
        bells={bells}
        pace={@pace}
        approval={tune.approval}
      />
      if tune.arrangement.is_fitted_to(bells) {
        <ShiftChart arranged={tune.arrangement} bells={bells}/>
      }
    </div>
    children()
  </div>
}

view NotesThatChange(tune: ShownTune, bells: Bells, choices: choosing) {
  live decision = calls.deciding_on(tune.version)

  <section class="stack">
    <h2>"Notes that change"</h2>
    if choices.is_editable and not choices.missing.is_empty() and bells.size > 0 {
      <div class="row">
        for suggestion in Suggestion.all {
          <button class="small" on.click={choices.suggest(suggestion)}>{suggestion.label}</button>
        }
      </div>
    }
    <ChangesTable
      arranged={choices.arranged}
      bells={bells}
      is_editable={choices.is_editable}
      on.choose={choices.choose(value.position, value.bell)}
    />
    if choices.is_editable and (choices.is_changed or tune.stage is :changes_asked) {
      <div class="row">
        <button class="primary" on.click={await choices.send(@decision.seen)}>
          {sending_label(choices.is_changed, is_complete: choices.arranged.is_playable_on(bells))}
        </button>
        if choices.is_changed {
          <button on.click={choices.undo()}>"Undo changes"</button>
          <span class="status warning">"Not sent yet"</span>
        }
        if tune.stage is :approved {
          <span class="status warning">"Sending these cancels the family's approval."</span>
        }
      </div>
    }
  </section>
}

table sending_label(is_changed: Bool, is_complete: Bool) -> Str {
  false | _     => "Send it back as it is"
  true  | true  => "Send to the family"
  true  | false => "Save for now"
}
