// The replacements that a player has chosen on the page, and hasn't sent yet.
import calls { Seen }
import router
import widgets/toasts
import ../../share/arrangement { Arrangement, Replacements }
import ../../share/fitting { Bells }
import ../../share/pitch { Pitch }
import ../../src/arranging
import ../../src/tunes { ShownTune, Version }
import ./sound
import ./suggestions { Suggestion }

pub helper choosing(tune: ShownTune, bells: Bells) {
  var unsent: Replacements? = none
  var sending: Replacements? = none  // while the player's own proposal is on its way
  var last_saved = tune.arrangement
  live saved = tune.arrangement

  pub live is_editable =
    tune.allowed.has(:arrange) and tune.stage is not :played and not tune.has_better_fit

  pub live arranged = Arrangement { ..@saved, replacements: @unsent else @saved.replacements }

  pub live is_changed =
    @arranged != @saved or (@sending is some(sending) and sending != @arranged.replacements)

  pub live missing =
    List.filled_by(@saved.melody.notes.size, i => i).filter(i => @saved.is_missing(i, bells))

  // A choice goes by its note's position, so it has to follow any change to what's saved. One that
  // can't be sent any more mustn't stay on the chart. Only the reply to a proposal says whose a
  // change is, so this waits for that.
  task follow_changes {
    run while @sending is none
    restart on @saved, bells, @is_editable

    earlier = replace(edit @last_saved, @saved)
    chosen = @unsent else return
    kept = if @is_editable {
      carried_over(chosen, earlier, @saved, bells)
    } else {
      @saved.replacements
    }

    // Clearing a note is a choice too.
    is_refilled =
      kept.any((position, _) => earlier.replacements.has(position) and not chosen.has(position))
    if is_refilled or chosen.any((position, bell) => kept.get(position) != bell) {
      toasts.show(why_dropped(@is_editable), kind: :warning)
    }

    if kept == @saved.replacements { undo() } else { @unsent = kept }
  }

  task ask_before_leaving {
    run while @is_changed

    await router.ask_before_leaving("Leave without sending the bells that you've chosen?")
  }

  // The same note usually gets the same bell, so this also fills its repeats that have none yet.
  pub fn choose(position: Size, choice: Pitch?) {
    var chosen = copy @arranged.replacements
    _ = chosen.swap_remove(position)
    if choice is some(bell) {
      sound.ring(bell)
      same_notes = @missing.filter(it => @saved.shifted(it) == @saved.shifted(position))
      for other in same_notes { _ = chosen.get_or_insert(other, bell) }
    }

    @unsent = chosen
  }

  pub fn suggest(suggestion: Suggestion) {
    var chosen: Replacements = Map()
    for position in @missing {
      if suggestion.bell_for(@saved.shifted(position), bells) is some(bell) {
        chosen[position] = bell
      }
    }

    @unsent = chosen
  }

  // What this puts back has to stay, even if a proposal that's on its way is about to replace it.
  pub fn undo() {
    @unsent = if @sending is none { none } else { @saved.replacements }
  }

  pub fn send(seen: Seen<Version>) {
    proposal = copy @arranged.replacements
    @sending = proposal
    await Server.arranging.propose(seen, proposal) catch problem {
      @sending = none
      fail problem
    }

    // So `follow_changes` doesn't take it for another player's.
    @last_saved.replacements = proposal
    @sending = none
  }
}

// Choices outlast a new melody or new bells as saved replacements do. Any other change is another
// player's proposal, which takes their place.
fn carried_over(
  chosen: Replacements,
  earlier: Arrangement,
  saved: Arrangement,
  bells: Bells,
) -> Replacements {
  if earlier.refitted(saved.melody, bells) != saved { return saved.replacements }
  var kept =
    Arrangement { ..earlier, replacements: chosen }.refitted(saved.melody, bells).replacements

  // A choice that goes gives way to the saved one, which sending would otherwise erase.
  for position, bell in saved.replacements {
    if chosen.has(position) { _ = kept.get_or_insert(position, bell) }
  }

  kept
}

table why_dropped(is_editable: Bool) -> Str {
  true  => "The tune or the bells have just changed, so please choose again."
  false => "You can't choose this tune's replacements now, so it's shown as it was saved."
}
