// The replacements that a player has chosen on the page, and what becomes of them.
//
// The chart shows what's saved until the player chooses a bell. It then shows their choices, until
// those are saved or undone, or a change from elsewhere takes their place. The player can go on
// choosing while a proposal of theirs is on its way.
import ../../share/arrangement { Arrangement, Replacements }
import ../../share/fitting { Bells }

pub type Choices {
  // All the replacements on the chart, or none while it just shows the saved ones.
  chosen: Replacements? = none,

  // The saved arrangement that they were chosen over. A choice goes by its note's position, so when
  // what's saved is no longer this, `catch_up` has to work out which choices still stand.
  chosen_over: Arrangement,

  // The player's own proposal, from when it's sent until the reply.
  on_its_way: Replacements? = none,
}

pub fn Choices.new(take saved: Arrangement) -> Choices { Choices { chosen_over: saved } }

pub fn Choices.applied_to(self, saved: Arrangement) -> Arrangement {
  Arrangement { ..saved, replacements: @chosen else saved.replacements }
}

// Whether the chart differs from what's saved, or from what's about to be.
pub fn Choices.are_unsent(self, saved: Arrangement) -> Bool {
  shown = @chosen else saved.replacements
  shown != saved.replacements or (@on_its_way is some(proposal) and shown != proposal)
}

// ## Choosing

pub fn Choices.set(edit self, take chosen: Replacements) { @chosen = chosen }

// What this puts back has to stay, even if a proposal that's on its way is about to replace it.
pub fn Choices.undo(edit self, saved: Arrangement) {
  @chosen = if @is_sending() { saved.replacements } else { none }
}

// ## Sending

pub fn Choices.is_sending(self) -> Bool { @on_its_way is not none }
pub fn Choices.begin_sending(edit self, take proposal: Replacements) { @on_its_way = proposal }
pub fn Choices.end_unsaved(edit self) { @on_its_way = none }

// The choices are now over the proposal, so `catch_up` won't take that for another player's.
pub fn Choices.end_saved(edit self, take proposal: Replacements) {
  @chosen_over.replacements = proposal
  @on_its_way = none
}

// ## Changes from elsewhere

// Keeps the choices that can still be sent, and returns whether any was dropped. Don't call this
// while a proposal is on its way, since only its reply says whose a change is.
pub fn Choices.catch_up(edit self, saved: Arrangement, bells: Bells, is_editable: Bool) -> Bool {
  earlier = replace(edit @chosen_over, saved)
  chosen = @chosen.take() else return false
  kept = if is_editable { carried_over(chosen, earlier, saved, bells) } else { saved.replacements }
  if kept != saved.replacements { @chosen = kept }

  // Clearing a note is a choice too.
  is_refilled =
    kept.any((position, _) => earlier.replacements.has(position) and not chosen.has(position))
  is_refilled or chosen.any((position, bell) => kept.get(position) != bell)
}

// Choices outlast a new melody or new bells as saved replacements do. Any other change is another
// player's proposal, which takes their place.
fn carried_over(
  chosen: Replacements,
  earlier: Arrangement,
  saved: Arrangement,
  bells: Bells,
) -> Replacements {
  if earlier.refitted(saved.melody, bells) != saved { return saved.replacements }
  var kept =
    Arrangement { ..earlier, replacements: chosen }.refitted(saved.melody, bells).replacements

  // A choice that goes gives way to the saved one, which sending would otherwise erase.
  for position, bell in saved.replacements {
    if chosen.has(position) { _ = kept.get_or_insert(position, bell) }
  }

  kept
}
