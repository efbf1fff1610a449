// Brings every tune up to date after a change to the bells, or to their limit.
import server/backend { Tx, User }
import server/private_rows { Private }
import ../share/arrangement
import ../share/fitting { Bells }
import ../share/ringing { Limit }
import ./access
import ./history { take_step }
import ./state { State }
import ./tune { Tune }
import ./tune_rules
import ./tune_specs

// `earlier` is the bells as they were, and `db` already has the new ones.
pub fn refit_every_tune(edit db: State, edit tx: Tx, player: User, earlier: Bells) {
  claim if succeeds {
    every id: Text {
      db.tunes.row(id) is none or suits(db.tunes.row(id), db.bells)
    }
  }

  spec start = db
  ids = db.tunes.all().keys()
  for done, id in ids {
    invariant every any_id: Text {
      is_same_or_reopened(start.tunes.row(any_id), db.tunes.row(any_id), db.bells)
    }

    invariant only_adds_lines(start, db, tx.user_id)
    invariant every i in 0..done { suits(db.tunes.row(ids[i]), db.bells) }
    invariant every i in done..ids.size { identical(db.tunes.row(ids[i]), start.tunes.row(ids[i])) }

    refit(edit db, edit tx, player, id, earlier)
  }
}

fn refit(edit db: State, edit tx: Tx, player: User, id: Str, earlier: Bells) {
  claim if succeeds { db.tunes.differs_only_at(old db.tunes, id) }
  claim if succeeds {
    is_same_or_reopened((old db).tunes.row(id), db.tunes.row(id), db.bells)
  }

  claim if succeeds { suits(db.tunes.row(id), db.bells) }
  claim if succeeds { only_adds_lines(old db, db, tx.user_id) }

  found = access.tune(db, player, id, :arrange)
  take_step(
    edit db,
    edit tx,
    found,
    :changed_bells,
    (tune, bells) => tune.follow_bells(earlier, bells),
  )
}

// `db` already has the new limit.
pub fn retime_every_tune(edit db: State, edit tx: Tx, player: User) {
  claim if succeeds {
    every id: Text {
      db.tunes.row(id) is none or is_in_time(db.tunes.row(id), db.limit)
    }
  }

  spec start = db
  ids = db.tunes.all().keys()
  for done, id in ids {
    invariant every any_id: Text {
      is_same_or_retimed(start.tunes.row(any_id), db.tunes.row(any_id), db.bells)
    }

    invariant only_adds_lines(start, db, tx.user_id)
    invariant every i in 0..done { is_in_time(db.tunes.row(ids[i]), db.limit) }
    invariant every i in done..ids.size { identical(db.tunes.row(ids[i]), start.tunes.row(ids[i])) }

    retime(edit db, edit tx, player, id)
  }
}

fn retime(edit db: State, edit tx: Tx, player: User, id: Str) {
  claim if succeeds { db.tunes.differs_only_at(old db.tunes, id) }
  claim if succeeds {
    is_same_or_retimed((old db).tunes.row(id), db.tunes.row(id), db.bells)
  }

  claim if succeeds { is_in_time(db.tunes.row(id), db.limit) }
  claim if succeeds { only_adds_lines(old db, db, tx.user_id) }

  (found, limit) = (access.tune(db, player, id, :arrange), db.limit)
  take_step(
    edit db,
    edit tx,
    found,
    :changed_limit,
    (tune, bells) => tune.follow_limit(bells, limit),
  )
}

// ## What the proof of the rules needs to know about those loops

spec fn is_same_or_reopened(
  old_row: Private<Tune>?,
  new_row: Private<Tune>?,
  bells: Bells,
) -> Bool {
  (some(before), some(after)) = (old_row, new_row) else return old_row is none and new_row is none
  identical(before, after)
    or (before.owner == after.owner
      and tune_specs.has_followed_bells(state.contents(after), state.contents(before), bells))
}

spec fn suits(row: Private<Tune>?, bells: Bells) -> Bool {
  stored = row else return false
  saved = state.contents(stored)
  (saved.status is not :approved or arrangement.has_every_bell(saved.arrangement, bells))
    and tune_rules.is_fitted_until_approved(saved, bells)
}

spec fn is_same_or_retimed(old_row: Private<Tune>?, new_row: Private<Tune>?, bells: Bells) -> Bool {
  (some(before), some(after)) = (old_row, new_row) else return old_row is none and new_row is none
  identical(before, after)
    or (before.owner == after.owner
      and tune_specs.has_followed_limit(state.contents(after), state.contents(before), bells))
}

spec fn is_in_time(row: Private<Tune>?, limit: Limit?) -> Bool {
  stored = row else return false
  saved = state.contents(stored)
  saved.status is :played(_) or tune_specs.keeps_time(saved, limit)
}

spec fn only_adds_lines(before: State, after: State, author_id: Str) -> Bool {
  every key: (Text, Text) {
    identical(after.history.row(key), before.history.row(key))
      or (before.history.row(key) is none
        and after.history.row(key) is some(line)
        and state.entry_in(line).author_id == author_id
        and state.entry_in(line).step is not :approved
        and before.tunes.row(key.0)?.owner == line.owner)
  }
}
