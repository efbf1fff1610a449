// What the steps in tune.stet do to a tune, as the proofs of the rules need it put. None of this is
// built. A mutation whose proof is slow or isn't found should end by proving one of these.
import ../share/arrangement
import ../share/fitting { Bells }
import ../share/notation
import ../share/ringing { Limit }
import ./tune { Tune }
import ./tune_rules

// ## The family's steps

pub spec fn is_edit_of(is_now: Tune, was: Tune, bells: Bells) -> Bool {
  is_reopened(is_now, was, bells)
    and notation.read(is_now.details.notation, is_now.details.beats_in_bar) returns typed
    and is_now.arrangement.melody == typed
}

pub spec fn is_request_about(is_now: Tune, was: Tune, bells: Bells) -> Bool {
  is_fitted_version(is_now, was, bells)
    and is_now.status is :changes_asked
    and is_timed_alike(is_now, was)
    and tune_rules.keeps_just_what_stands(was.arrangement, is_now.arrangement, bells)
}

// ## The player's steps

// It has other replacements, or answers a request for changes with the same ones.
pub spec fn is_proposal_for(is_now: Tune, was: Tune, bells: Bells) -> Bool {
  is_still_asked = was.status is :changes_asked and not is_now.arrangement.is_playable_on(bells)
  is_fitted_version(is_now, was, bells)
    and (if is_still_asked { is_now.status is :changes_asked } else { is_now.status is :open })
    and is_timed_alike(is_now, was)
    and is_now.arrangement.shift == was.arrangement.shift
}

pub spec fn is_refit_of(is_now: Tune, was: Tune, bells: Bells) -> Bool {
  is_reopened(is_now, was, bells) and is_timed_alike(is_now, was)
}

pub spec fn is_playing_of(is_now: Tune, was: Tune, bells: Bells) -> Bool {
  was.status is :approved
    and is_now.status is :played(recorded)
    and recorded == bells
    and is_now.revision > was.revision
    and is_timed_alike(is_now, was)
    and is_now.arrangement == was.arrangement
}

// ## When the bells or the limit change

pub spec fn has_followed_bells(is_now: Tune, was: Tune, bells: Bells) -> Bool {
  is_refit_of(is_now, was, bells)
    and not (was.status is :approved and arrangement.has_every_bell(was.arrangement, bells))
}

pub spec fn has_followed_limit(is_now: Tune, was: Tune, bells: Bells) -> Bool {
  is_reopened(is_now, was, bells)
    and is_typed_alike(is_now, was)
    and is_now.slowed_to != was.slowed_to
    and (is_now.arrangement == was.arrangement or not was.arrangement.is_fitted_to(bells))
}

pub spec fn keeps_time(saved: Tune, limit: Limit?) -> Bool {
  tune_rules.is_never_hurried(saved) and tune_rules.suits_limit_until_played(saved, limit)
}

// ## What those share

spec fn is_fitted_version(is_now: Tune, was: Tune, bells: Bells) -> Bool {
  was.status is not :played(_)
    and is_now.revision > was.revision
    and is_now.arrangement.is_fitted_to(bells)
}

// Any approval is canceled, and a request for changes stands.
spec fn is_reopened(is_now: Tune, was: Tune, bells: Bells) -> Bool {
  is_asked = was.status is :changes_asked
  is_fitted_version(is_now, was, bells)
    and (if is_asked { is_now.status is :changes_asked } else { is_now.status is :open })
    and tune_rules.keeps_just_what_stands(was.arrangement, is_now.arrangement, bells)
}

spec fn is_typed_alike(is_now: Tune, was: Tune) -> Bool {
  is_now.details == was.details and is_now.arrangement.melody == was.arrangement.melody
}

spec fn is_timed_alike(is_now: Tune, was: Tune) -> Bool {
  is_typed_alike(is_now, was) and is_now.slowed_to == was.slowed_to
}
