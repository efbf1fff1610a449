// The chart and the notes that change. A player's choices show on the chart, and can be heard,
// before they're sent.
import calls
import widgets/toasts
import ../../share/arrangement { Arrangement, Replacements }
import ../../share/fitting { Bells }
import ../../src/arranging
import ../../src/tunes { ShownTune }
import ./changes { ChangesTable, Choice }
import ./comparison { Comparison }
import ./playing_sheet { PlayingSheet }
import ./shift_chart { ShiftChart }
import ./sound
import ./suggestions { Suggestion }

// `children` go beside the table of changes.
pub view Workbench(tune: ShownTune, bells: Bells, children: view()) {
  var unsent: Replacements? = none
  live saved = tune.arrangement
  live arranged = Arrangement { ..@saved, replacements: @unsent else @saved.replacements }
  live missing = List.filled_by(@saved.melody.size, i => i).filter(i => @saved.is_missing(i, bells))
  live is_editable =
    tune.allowed.has(:arrange) and tune.stage is not :played and not tune.has_better_fit
  live decision = calls.deciding_on(tune.version)

  // A choice goes by its note's position, so it means nothing once the arrangement has changed.
  task start_over {
    restart on @saved, bells

    if @unsent is not none and @unsent != @saved.replacements {
      toasts.show(
        "The tune or the bells have just changed, so please choose again.",
        kind: :warning,
      )
    }

    @unsent = none
  }

  // The same note usually gets the same bell, so this also fills its repeats that have none yet.
  fn choose(choice: Choice) {
    var chosen = copy @arranged.replacements
    if choice.bell is some(bell) {
      sound.ring(bell)
      chosen[choice.position] = bell
      repeats = @missing.filter(it => @saved.shifted(it) == @saved.shifted(choice.position))
      for position in repeats { _ = chosen.get_or_insert(position, bell) }
    } else {
      _ = chosen.swap_remove(choice.position)
    }

    @unsent = chosen
  }

  fn suggest(suggestion: Suggestion) {
    var chosen: Replacements = Map()
    for position in @missing {
      if suggestion.bell_for(@saved.shifted(position), bells) is some(bell) {
        chosen[position] = bell
      }
    }

    @unsent = chosen
  }

  <Comparison arranged={@arranged} bells={bells}/>
  <div class="workbench">
    <div class="stack sections">
      <section class="stack">
        <h2>"Notes that change"</h2>
        if @is_editable and not @missing.is_empty() and bells.size > 0 {
          <div class="row">
            for suggestion in Suggestion.all {
              <button class="small" on.click={suggest(suggestion)}>{suggestion.label}</button>
            }
          </div>
        }
        <ChangesTable
          arranged={@arranged}
          bells={bells}
          is_editable={@is_editable}
          on.choose={choose(value)}
        />
        is_changed = @arranged != @saved
        if @is_editable and (is_changed or tune.stage is :changes_asked) {
          <div class="row">
            <button
              class="primary"
              on.click={await Server.arranging.propose(@decision.seen, @arranged.replacements)}
            >
              {sending_label(is_changed, is_complete: @arranged.is_playable_on(bells))}
            </button>
            if is_changed { <button on.click={@unsent = none}>"Undo changes"</button> }
            if tune.stage is :approved {
              <span class="status warning">"This cancels the family's approval."</span>
            }
          </div>
        }
      </section>
      <PlayingSheet arranged={@saved} bells={bells}/>
      if @saved.is_fitted_to(bells) { <ShiftChart arranged={@saved} bells={bells}/> }
    </div>
    children()
  </div>
}

table sending_label(is_changed: Bool, is_complete: Bool) -> Str {
  false | _     => "Send it back as it is"
  true  | true  => "Send to the family"
  true  | false => "Save for now"
}
