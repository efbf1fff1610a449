// Ties a player's choices to a tune's screen. choices.stet says what becomes of them.
import calls { Seen }
import router
import widgets/toasts
import ../../share/arrangement { Replacements }
import ../../share/fitting { Bells }
import ../../share/pitch { Pitch }
import ../../src/arranging
import ../../src/tunes { ShownTune, Version }
import ./choices { Choices }
import ./sound
import ./suggestions { Suggestion }

pub helper choosing(tune: ShownTune, bells: Bells) {
  var choices = Choices(tune.arrangement)
  live saved = tune.arrangement

  pub live is_editable =
    tune.allowed.has(:arrange) and tune.stage is not :played and not tune.has_better_fit

  pub live arranged = @choices.applied_to(@saved)
  pub live is_changed = @choices.are_unsent(@saved)

  pub live missing =
    List.filled_by(@saved.melody.notes.size, i => i).filter(i => @saved.is_missing(i, bells))

  task follow_changes {
    run while not @choices.is_sending()
    restart on @saved, bells, @is_editable

    has_dropped = @choices.catch_up(@saved, bells, @is_editable)
    if has_dropped { toasts.show(why_dropped(@is_editable), kind: :warning) }
  }

  task ask_before_leaving {
    run while @is_changed

    await router.ask_before_leaving("Leave without sending the bells that you've chosen?")
  }

  // The same note usually gets the same bell, so this also fills its repeats that have none yet.
  pub fn choose(position: Size, choice: Pitch?) {
    var chosen = copy @arranged.replacements
    _ = chosen.swap_remove(position)
    if choice is some(bell) {
      sound.ring(bell)
      same_notes = @missing.filter(it => @saved.shifted(it) == @saved.shifted(position))
      for other in same_notes { _ = chosen.get_or_insert(other, bell) }
    }

    @choices.set(chosen)
  }

  pub fn suggest(suggestion: Suggestion) {
    var chosen: Replacements = Map()
    for position in @missing {
      if suggestion.bell_for(@saved.shifted(position), bells) is some(bell) {
        chosen[position] = bell
      }
    }

    @choices.set(chosen)
  }

  pub fn undo() { @choices.undo(@saved) }

  pub fn send(seen: Seen<Version>) {
    proposal = copy @arranged.replacements
    @choices.begin_sending(proposal)
    await Server.arranging.propose(seen, proposal) catch problem {
      @choices.end_unsaved()
      fail problem
    }

    @choices.end_saved(proposal)
  }
}

table why_dropped(is_editable: Bool) -> Str {
  true  => "The tune or the bells have just changed, so please choose again."
  false => "You can't choose this tune's replacements now, so it's shown as it was saved."
}
