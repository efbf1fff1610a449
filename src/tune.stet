// A tune that a family has commissioned, and the steps that it goes through. Who may take each step
// is in access.stet, and the terms that their claims use are in tune_specs.stet.
import calls
import time
import server/store
import ../share/arrangement { Arrangement, Replacements }
import ../share/fitting { Bells }
import ../share/melody { Melody }
import ../share/notation
import ../share/rhythm { BeatsInBar, Tempo }
import ../share/ringing { Limit }
import ./before_rhythm { TuneV1 }
import ./tune_rules
import ./tune_specs {
  has_followed_bells, has_followed_limit, is_edit_of, is_proposal_for, is_refit_of,
  is_request_about, keeps_time,
}

// A form shows the message that follows each `where`.
pub type Title = Text
  where not it.is_blank() and it.char_count() <= 80, "Enter a title of up to 80 characters."

pub type Occasion = Text where it.char_count() <= 80, "Keep the occasion to 80 characters."
pub type Wishes = Text where it.char_count() <= 1_000, "Keep your wishes to 1,000 characters."
pub type Notation = Text where it.char_count() <= 6_000, "That's too long for one melody."

// What the family typed.
pub data Details {
  title: Title,
  occasion: Occasion = "",
  day: time.Date,
  notation: Notation,
  beats_in_bar: BeatsInBar? = none,
  tempo: Tempo = 100,
  wishes: Wishes = "",
}

// A played tune keeps the bells that the tower had on the day.
pub type Status = open | changes_asked | approved | played(Bells)

// `revision` goes up with every change, so that a decision can say which version it's about. The
// tempo that it's slowed to is part of that version, and stays once the tune has been played.
pub data Tune {
  details: Details,
  arrangement: Arrangement,
  slowed_to: Tempo? = none,
  status: Status = :open,
  revision: Int = 1,
}

pub Tune is store.Row {
  version = 2
  fn upgrade(take old: TuneV1) -> Tune { old.with_rhythm() }
}

// Where a tune stands, as people are told it.
pub type Stage = needs_replacements | changes_asked | ready | approved | played

pub fn Tune.stage(self, bells: Bells) -> Stage {
  match @status {
    :approved => :approved
    :played(_) => :played
    _ if not @arrangement.is_playable_on(bells) => :needs_replacements
    :changes_asked => :changes_asked
    :open => :ready
  }
}

// The bells to draw it against.
pub fn Tune.bells(self, current: Bells) -> Bells {
  if @status is :played(on_the_day) { on_the_day } else { current }
}

// The tempo that it goes at.
pub fn Tune.tempo(self) -> Tempo { @slowed_to else @details.tempo }

// ## The family's steps

pub fn Tune.new(take details: Details, bells: Bells, limit: Limit?, now: Moment) -> Tune {
  check_not_passed(details.day, now)
  var new = Tune { arrangement: Arrangement(melody_of(details), bells), details }
  new.slowed_to = new.slowed_by(limit)
  new
}

pub fn Tune.revise(edit self, take details: Details, bells: Bells, limit: Limit?, now: Moment) {
  claim if succeeds { @details == details }
  claim if succeeds and details == (old self).details {
    identical(self, old self) and self == old self
  }

  claim if succeeds and details != (old self).details {
    is_edit_of(self, old self, bells) and keeps_time(self, limit)
  }

  if details == @details { return }
  @check_not_played()
  if details.day != @details.day { check_not_passed(details.day, now) }
  @reopen(@arrangement.refitted(melody_of(details), bells))
  @details = details
  @slowed_to = @slowed_by(limit)
}

pub fn Tune.approve(edit self, bells: Bells) {
  // The rules would all hold if nothing could be approved, so this says exactly when a tune can be.
  claim succeeds == old (@status is not :played(_) and @arrangement.is_playable_on(bells))
  claim if succeeds { @status is :approved and @arrangement == old @arrangement }

  @check_not_played()
  if not @arrangement.is_playable_on(bells) {
    fail calls.invalid("This can't be approved while it uses a bell that the tower doesn't have.")
  }

  if @status is not :approved { @move_to(:approved) }
}

// This also takes back an approval.
pub fn Tune.ask_for_changes(edit self, bells: Bells) {
  claim succeeds == old (@status is not :played(_))
  claim if succeeds { is_request_about(self, old self, bells) }

  @check_not_played()
  @arrangement = @arrangement.refitted_to(bells)
  @move_to(:changes_asked)
}

// ## The player's steps

pub fn Tune.propose(edit self, take replacements: Replacements, bells: Bells) {
  // Any of the tower's bells may stand in for any missing note.
  claim succeeds
    == old (@status is not :played(_)
      and @arrangement.is_fitted_to(bells)
      and Arrangement { ..@arrangement, replacements }.is_fitted_to(bells))

  claim if succeeds {
    @arrangement == Arrangement { ..old @arrangement, replacements }
  }

  claim if succeeds {
    identical(self, old self) or is_proposal_for(self, old self, bells)
  }

  // The rules would all hold if no request could be answered, so this says exactly when one is.
  claim if succeeds and old (@status is :changes_asked) {
    if @arrangement.is_playable_on(bells) { @status is :open } else { @status is :changes_asked }
  }

  @check_not_played()
  if not @arrangement.is_fitted_to(bells) {
    fail calls.invalid("The bells have changed since this was approved, so fit it again first.")
  }

  check_replacements(@arrangement, replacements, bells)

  // Sending the same replacements again isn't an edit, but it can answer a request for changes.
  if replacements != @arrangement.replacements {
    @reopen(Arrangement { ..@arrangement, replacements })
  }

  if @status is :changes_asked and @arrangement.is_playable_on(bells) { @move_to(:open) }
}

// The day has come once it has begun in the first time zone on Earth.
pub fn Tune.can_be_marked_played(self, now: Moment) -> Bool {
  @status is :approved and @details.day <= time.date(now + 14h)
}

pub fn Tune.mark_played(edit self, bells: Bells, now: Moment) {
  claim succeeds == old (@status is :approved and @details.day <= time.date(now + 14h))
  claim if succeeds {
    identical(self, Tune { ..old self, status: :played(bells), revision: old @revision + 1 })
  }

  if not @can_be_marked_played(now) {
    fail calls.invalid("Only an approved tune can be marked as played, and not before its day.")
  }

  @move_to(:played(bells))
}

// ## When the bells change

pub fn Tune.follow_bells(edit self, earlier: Bells, bells: Bells) {
  // A family never loses an approval that the tower can still honor.
  claim if old (@status is :approved and @arrangement.is_playable_on(bells)) {
    identical(self, old self)
  }

  claim identical(self, old self) or has_followed_bells(self, old self, bells)
  claim tune_rules.is_playable_if_approved(self, bells)
    and tune_rules.is_fitted_until_approved(self, bells)

  is_unaffected = match @status {
    :played(_) => true
    :approved => not @would_lose_approval(bells)
    :open | :changes_asked => @arrangement.is_fitted_to(bells) and @stage(earlier) == @stage(bells)
  }

  if not is_unaffected { @reopen(@arrangement.refitted_to(bells)) }
}

pub fn Tune.would_lose_approval(self, bells: Bells) -> Bool {
  @status is :approved and not @arrangement.is_playable_on(bells)
}

// An approved tune is left alone when the tower gains a bell that would suit it.
pub fn Tune.has_better_fit(self, bells: Bells) -> Bool {
  @status is :approved and not @arrangement.is_fitted_to(bells)
}

pub fn Tune.fit_again(edit self, bells: Bells) {
  claim if succeeds { is_refit_of(self, old self, bells) }

  if not @has_better_fit(bells) { fail calls.invalid("There's no better fit for this tune.") }
  @reopen(@arrangement.refitted_to(bells))
}

// ## When the limit changes

// A family approves a tune at one tempo, so another is an edit, even if it's nearer the typed one.
pub fn Tune.follow_limit(edit self, bells: Bells, limit: Limit?) {
  claim identical(self, old self) or has_followed_limit(self, old self, bells)
  claim @status is :played(_) or keeps_time(self, limit)

  if not @would_change_tempo(limit) { return }
  @slowed_to = @slowed_by(limit)

  // This only changes a tune that its approval had kept from a better fit.
  @reopen(@arrangement.refitted_to(bells))
}

pub fn Tune.would_change_tempo(self, limit: Limit?) -> Bool {
  @status is not :played(_) and @slowed_to != @slowed_by(limit)
}

fn Tune.slowed_by(self, limit: Limit?) -> Tempo? {
  ringing.slowed_tempo(@arrangement.melody.notes, @details.tempo, limit)
}

// ## Helpers

// Every edit comes through here, which is what cancels an approval. A request for changes stands.
fn Tune.reopen(edit self, take arranged: Arrangement) {
  @arrangement = arranged
  @move_to(if @status is :changes_asked { :changes_asked } else { :open })
}

fn Tune.move_to(edit self, take status: Status) {
  @status = status
  @revision += 1
}

pub fn Tune.check_not_played(self) {
  if @status is :played(_) {
    fail calls.invalid("This tune has been played, so it can't be changed.")
  }
}

fn check_replacements(arranged: Arrangement, replacements: Replacements, bells: Bells) {
  if not replacements.all((position, _) => arranged.is_missing(position, bells)) {
    fail calls.invalid("Only a note that has no bell can be replaced.")
  }

  if not replacements.all((_, bell) => bells.has(bell)) {
    fail calls.invalid("The tower doesn't have one of those bells.")
  }
}

fn melody_of(details: Details) -> Melody {
  notation.read(details.notation, details.beats_in_bar) catch mistake {
    fail calls.invalid(mistake.message, field: "notation")
  }
}

// The server doesn't know the tower's time zone, so it allows for the last one on Earth.
pub fn has_passed(day: time.Date, now: Moment) -> Bool { day < time.date(now - 12h) }

fn check_not_passed(day: time.Date, now: Moment) {
  if has_passed(day, now) {
    fail calls.invalid("That day has already passed.", field: "day")
  }
}
