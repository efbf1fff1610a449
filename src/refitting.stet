// Brings every tune up to date after a change to the bells, or to their limit.
import server/backend { Tx, User }
import server/private_rows { Private }
import ../share/arrangement
import ../share/fitting { Bells }
import ./access
import ./history { take_step }
import ./state { State }
import ./tune { Tune }
import ./tune_rules
import ./tune_specs

// What has changed about the tower. `earlier` is the bells as they were.
pub type Cause = new_bells(earlier: Bells) | new_limit

// `db` already has the new bells, or the new limit.
pub fn update_every_tune(edit db: State, edit tx: Tx, player: User, cause: Cause) {
  claim if succeeds {
    every id: Text { db.tunes.row(id) is none or is_up_to_date(db, id, cause) }
  }

  spec start = db
  ids = db.tunes.all().keys()
  for done, id in ids {
    invariant every any_id: Text {
      is_same_or_updated(start.tunes.row(any_id), db.tunes.row(any_id), db.bells, cause)
    }

    invariant only_adds_lines(start, db, tx.user_id)
    invariant every i in 0..done { is_up_to_date(db, ids[i], cause) }
    invariant every i in done..ids.size { identical(db.tunes.row(ids[i]), start.tunes.row(ids[i])) }

    update_tune(edit db, edit tx, player, id, cause)
  }
}

fn update_tune(edit db: State, edit tx: Tx, player: User, id: Str, cause: Cause) {
  claim if succeeds { db.tunes.differs_only_at(old db.tunes, id) }
  claim if succeeds {
    is_same_or_updated((old db).tunes.row(id), db.tunes.row(id), db.bells, cause)
  }

  claim if succeeds { is_up_to_date(db, id, cause) }
  claim if succeeds { only_adds_lines(old db, db, tx.user_id) }

  (found, limit) = (access.tune(db, player, id, :arrange), db.limit)

  // These are two calls since the prover can't follow one whose step depends on the cause.
  match cause {
    :new_bells(earlier) => take_step(edit db, edit tx, found, :changed_bells, (tune, bells) => {
      tune.follow_bells(earlier, bells)
    })
    :new_limit => take_step(edit db, edit tx, found, :changed_limit, (tune, bells) => {
      tune.follow_limit(bells, limit)
    })
  }
}

// ## What the proof of the rules needs to know about that loop

spec fn is_same_or_updated(
  old_row: Private<Tune>?,
  new_row: Private<Tune>?,
  bells: Bells,
  cause: Cause,
) -> Bool {
  (some(before), some(after)) = (old_row, new_row) else return old_row is none and new_row is none
  (was, is_now) = (state.contents(before), state.contents(after))
  has_followed = match cause {
    :new_bells(_) => tune_specs.has_followed_bells(is_now, was, bells)
    :new_limit => tune_specs.has_followed_limit(is_now, was, bells)
  }

  identical(before, after) or (before.owner == after.owner and has_followed)
}

spec fn is_up_to_date(db: State, id: Str, cause: Cause) -> Bool {
  stored = db.tunes.row(id) else return false
  saved = state.contents(stored)
  match cause {
    :new_bells(_) => (saved.status is not :approved
        or arrangement.has_every_bell(saved.arrangement, db.bells))
      and tune_rules.is_fitted_until_approved(saved, db.bells)
    :new_limit => saved.status is :played(_) or tune_specs.keeps_time(saved, db.limit)
  }
}

spec fn only_adds_lines(before: State, after: State, author_id: Str) -> Bool {
  every key: (Text, Text) {
    identical(after.history.row(key), before.history.row(key))
      or (before.history.row(key) is none
        and after.history.row(key) is some(line)
        and state.entry_in(line).author_id == author_id
        and state.entry_in(line).step is not :approved
        and before.tunes.row(key.0)?.owner == line.owner)
  }
}
