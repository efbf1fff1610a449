// What the steps in tune.stet claim to do to a tune, for the proofs of the rules. None of this is
// built.
import ../share/arrangement
import ../share/fitting { Bells }
import ../share/notation
import ../share/ringing { Limit }
import ./tune { Tune }
import ./tune_rules

// Its family has edited it.
pub spec fn is_edit_of(is_now: Tune, was: Tune, bells: Bells) -> Bool {
  is_reopened(is_now, was, bells)
    and notation.read(is_now.details.notation, is_now.details.beats_in_bar) returns typed
    and is_now.arrangement.melody == typed
}

// It has been fitted to the bells again, at the same tempo.
pub spec fn is_refit_of(is_now: Tune, was: Tune, bells: Bells) -> Bool {
  is_reopened(is_now, was, bells)
    and is_typed_alike(is_now, was)
    and is_now.slowed_to == was.slowed_to
}

// New bells have changed it.
pub spec fn has_followed_bells(is_now: Tune, was: Tune, bells: Bells) -> Bool {
  is_refit_of(is_now, was, bells)
    and not (was.status is :approved and arrangement.has_every_bell(was.arrangement, bells))
}

// A new limit has changed it.
pub spec fn has_followed_limit(is_now: Tune, was: Tune, bells: Bells) -> Bool {
  is_reopened(is_now, was, bells)
    and is_typed_alike(is_now, was)
    and is_now.slowed_to != was.slowed_to
    and (is_now.arrangement == was.arrangement or not was.arrangement.is_fitted_to(bells))
}

// Each of those makes a new version, which isn't approved and is fitted to the bells. A request for
// changes stands.
spec fn is_reopened(is_now: Tune, was: Tune, bells: Bells) -> Bool {
  is_asked = was.status is :changes_asked
  was.status is not :played(_)
    and (if is_asked { is_now.status is :changes_asked } else { is_now.status is :open })
    and is_now.revision > was.revision
    and is_now.arrangement.is_fitted_to(bells)
    and tune_rules.keeps_just_what_stands(was.arrangement, is_now.arrangement, bells)
}

spec fn is_typed_alike(is_now: Tune, was: Tune) -> Bool {
  is_now.details == was.details and is_now.arrangement.melody == was.arrangement.melody
}

pub spec fn keeps_time(saved: Tune, limit: Limit?) -> Bool {
  tune_rules.is_never_hurried(saved) and tune_rules.suits_limit_until_played(saved, limit)
}
