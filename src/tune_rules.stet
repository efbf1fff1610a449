// What has to be true of every saved tune, and of every change to one. state.stet enforces these.
// They're written apart from the steps in tune.stet, so that one slip can't change both.
import time
import ../share/arrangement { Arrangement }
import ../share/fitting { Bells }
import ../share/melody { Melody, Note }
import ../share/notation
import ../share/rhythm { BeatsInBar }
import ../share/ringing { Limit }
import ../share/timing
import ./tune { Tune }

// ## One tune

pub fn is_playable_if_approved(saved: Tune, bells: Bells) -> Bool {
  saved.status is not :approved or saved.arrangement.is_playable_on(bells)
}

pub fn is_fitted_until_approved(saved: Tune, bells: Bells) -> Bool {
  saved.status is :approved | :played(_) or saved.arrangement.is_fitted_to(bells)
}

pub fn is_never_hurried(saved: Tune) -> Bool {
  slowed = saved.slowed_to else return true
  slowed < saved.details.tempo
}

// The tower can ring it, and it's slowed no more than that takes.
pub fn suits_limit_until_played(saved: Tune, limit: Limit?) -> Bool {
  if saved.status is :played(_) { return true }
  notes = saved.arrangement.melody.notes
  slowed = saved.slowed_to else return can_ring(notes, saved.details.tempo, limit)
  can_ring(notes, slowed, limit) and not can_ring(notes, Int(slowed) + 1, limit)
}

// Whether those two rules still hold if they did before, while the limit stays the same.
pub fn has_same_timing(before: Tune?, saved: Tune) -> Bool {
  before is some(previous)
    and previous.status is not :played(_)
    and (previous.details.tempo, previous.slowed_to) == (saved.details.tempo, saved.slowed_to)
    and previous.arrangement.melody == saved.arrangement.melody
}

fn can_ring(notes: [Note], tempo: Int, limit: Limit?) -> Bool {
  claim result == ringing.can_ring(notes, tempo, limit)

  strikes = limit else return true
  for i in 1..notes.size {
    ticks = i128(notes[i].start) - notes[i - 1].start
    if ticks * strikes < i128(tempo) * 12 { return false }
  }

  true
}

// `before` is none for a new tune. A melody isn't read again while it and what was typed stay the
// same.
pub fn has_typed_melody(before: Tune?, saved: Tune) -> Bool {
  if before is some(previous)
      and previous.details.notation == saved.details.notation
      and previous.details.beats_in_bar == saved.details.beats_in_bar
      and previous.arrangement.melody == saved.arrangement.melody {
    return true
  }

  typed = notation.read(saved.details.notation, saved.details.beats_in_bar) catch _ { return false }
  saved.arrangement.melody == typed
}

// `before` is none for a new tune, and for every tune when the server starts.
pub fn keeps_right_bars(before: Tune?, saved: Tune) -> Bool {
  (beats, typed) = (saved.details.beats_in_bar, saved.arrangement.melody)
  is_as_before = before is some(previous)
    and previous.details.beats_in_bar == beats
    and previous.arrangement.melody == typed
  is_as_before or has_right_bars(typed, beats)
}

pub fn has_right_bars(typed: Melody, beats_in_bar: BeatsInBar?) -> Bool {
  claim result == timing.has_right_bars(typed, beats_in_bar)

  ends = typed.bar_ends
  beats = beats_in_bar else return ends.is_empty()
  if ends.last() != typed.length or not 0 < ends[0] <= beats * 12 { return false }
  for i in 1..ends.size {
    length = i128(ends[i]) - ends[i - 1]
    is_right = if i == ends.size - 1 { 0 < length <= beats * 12 } else { length == beats * 12 }
    if not is_right { return false }
  }

  true
}

// ## One change

// `before` is none for a new tune, and `after` is none for one that's being deleted.
pub data Change {
  before: Tune?,
  after: Tune?,
  bells: Bells,  // as they are afterward
  has_new_bells: Bool,
  has_new_limit: Bool,
  now: Moment,
  is_by_family: Bool,
  is_by_player: Bool,
}

pub fn Change.edit_cancels_approval(self) -> Bool {
  new = @after else return true
  if new.status is :open | :changes_asked { return true }
  previous = @before else return false
  new.details == previous.details
    and new.arrangement == previous.arrangement
    and new.slowed_to == previous.slowed_to
}

// This is the harm of a change to the bells: a family loses an approval that could have been
// honored.
pub fn Change.spares_playable_approval(self) -> Bool {
  previous = @before else return true
  is_playable = previous.status is :approved and previous.arrangement.is_playable_on(@bells)
  not (@has_new_bells and is_playable) or @after == previous
}

// This is the harm of a new limit: it bends a tune's rhythm or its notes, or costs it an approval
// at a tempo that hasn't changed.
pub fn Change.limit_changes_only_tempo(self) -> Bool {
  if not @has_new_limit { return true }
  (some(previous), some(new)) = (@before, @after) else return false
  if new.slowed_to == previous.slowed_to { return new == previous }
  (was, is_now) = (previous.arrangement, new.arrangement)
  new.details == previous.details
    and is_now.melody == was.melody
    and (is_now == was or not was.is_fitted_to(@bells))
}

// A decision names a revision, so two versions of one tune must never share that number.
pub fn Change.raises_revision(self) -> Bool {
  (some(previous), some(new)) = (@before, @after) else return true
  new == previous or new.revision > previous.revision
}

pub fn Change.only_family_approves(self) -> Bool {
  @is_by_family or @after?.status != :approved or @before?.status == :approved
}

// An edit isn't asking, so it can't bring back a request that has ended.
pub fn Change.only_family_asks_for_changes(self) -> Bool {
  if @after?.status != :changes_asked or @before?.status == :changes_asked { return true }
  @is_by_family and @after?.details == @before?.details
}

// This is the harm of losing a request: a family waits for an answer that nobody knows is owed. A
// player who changes the bells or the limit, or edits a tune of their own, isn't answering.
pub fn Change.request_stands_until_answered(self) -> Bool {
  (some(previous), some(new)) = (@before, @after) else return true
  if previous.status is not :changes_asked or new.status is :changes_asked { return true }
  if new.status is :approved { return @is_by_family }
  @is_by_player
    and not (@has_new_bells or @has_new_limit)
    and new.details == previous.details
    and new.arrangement.is_playable_on(@bells)
}

pub fn Change.only_family_commissions(self) -> Bool { @before is not none or not @is_by_player }

// A player may change the shift and the replacements, but nothing that the family wrote.
pub fn Change.only_family_edits(self) -> Bool {
  if @is_by_family { return true }
  (some(previous), some(new)) = (@before, @after) else return false
  @is_by_player
    and new.details == previous.details
    and new.arrangement.melody == previous.arrangement.melody
}

pub fn Change.only_player_proposes(self) -> Bool {
  new = @after else return true
  @is_by_player or new.arrangement.replacements.all((position, bell) => {
    @before is some(previous) and previous.arrangement.replacements.get(position) == bell
  })
}

// A player chooses freely only for the melody, the shift and the bells that were there already.
pub fn Change.carries_replacements_over(self) -> Bool {
  (some(previous), some(new)) = (@before, @after) else return true
  (was, is_now) = (previous.arrangement, new.arrangement)
  is_proposal = @is_by_player
    and not @has_new_bells
    and is_now.melody == was.melody
    and is_now.shift == was.shift
  is_now == was or is_proposal or keeps_just_what_stands(was, is_now, @bells)
}

pub fn keeps_just_what_stands(was: Arrangement, is_now: Arrangement, bells: Bells) -> Bool {
  is_now.replacements.all((position, bell) => was.replacements.get(position) == bell)
    and was.replacements.all((position, bell) => {
      still_stands = is_now.shift == was.shift
        and is_now.melody.notes.get(position)?.pitch == was.melody.notes.get(position)?.pitch
        and is_now.is_missing(position, bells)
        and bells.has(bell)
      is_now.replacements.has(position) == still_stands
    })
}

pub fn Change.played_is_final(self) -> Bool {
  new = @after else return true
  if @was_played() { return @before == new }
  new.status is not :played(_) or (@is_by_player and @before?.status == :approved)
}

// No time zone is more than 14 hours ahead of UTC.
pub fn Change.played_on_the_towers_bells(self) -> Bool {
  new = @after else return true
  :played(recorded) = new.status else return true
  @was_played()
    or (recorded == @bells and not @has_new_bells and new.details.day <= time.date(@now + 14h))
}

pub fn Change.played_with_no_missing_bell(self) -> Bool {
  new = @after else return true
  :played(recorded) = new.status else return true
  @was_played() or new.arrangement.is_playable_on(recorded)
}

fn Change.was_played(self) -> Bool { @before?.status is some(:played(_)) }
