// What a family does with its own tunes.
import calls { Edit, Seen }
import server/backend { Now, Tx, User }
import server/private_rows { Private }
import ./access { Found }
import ./entry { Message }
import ./history { take_step }
import ./state { State, max_tunes }
import ./tune { Details, Tune }
import ./tune_specs
import ./tunes { Version }

// Returns the new tune's id.
export mutation add(user: User, now: Now, edit db: State, edit tx: Tx, details: Details) -> Text {
  claim if succeeds {
    db.saved_tune(result)?.details == details and db.tunes.differs_only_at(old db.tunes, result)
  }

  access.check_may_commission(user)
  if db.tunes.count_by(it => it.family, user.id) >= max_tunes {
    fail calls.invalid("A family can have up to {max_tunes} tunes. Delete one to make room.")
  }

  found = Found {
    id: tx.new_id(),
    family_id: user.id,
    tune: Tune(details, db.bells, db.limit, now),
  }

  db.tunes.insert(found.id, Private(found.family_id, found.tune))
  history.record(edit db, edit tx, found, :commissioned)
  found.id
}

export mutation revise(
  user: User,
  now: Now,
  edit db: State,
  edit tx: Tx,
  id: Text,
  change: Edit<Details>,
) -> Details {
  claim if succeeds {
    db.saved_tune(id)?.details == result and db.tunes.differs_only_at(old db.tunes, id)
  }

  found = access.tune(db, user, id, :revise)
  details = change.over(found.tune.details)
  limit = db.limit
  take_step(
    edit db,
    edit tx,
    found,
    :revised,
    (tune, bells) => tune.revise(details, bells, limit, now),
  )

  // The proofs of the rules need these two cases spelled out.
  prove if details == found.tune.details { identical(db.tunes, old db.tunes) }
  prove if details != found.tune.details {
    db.saved_tune(id) is some(saved)
      and tune_specs.is_edit_of(saved, found.tune, db.bells)
      and tune_specs.keeps_time(saved, db.limit)
  }

  details
}

export mutation delete(user: User, edit db: State, seen: Seen<Version>) {
  claim if succeeds { tunes.decided_on(old db, db, seen.value) }
  claim if succeeds { db.saved_tune(seen.value.id) is none }

  found = tunes.as_seen(db, user, seen, :delete)
  db.tunes.remove(found.id)
  history.erase(edit db, found.id)
}

export mutation approve(user: User, edit db: State, edit tx: Tx, seen: Seen<Version>) {
  spec id = seen.value.id

  // A family can approve the version that it was shown if the bells can play it, and no other.
  claim succeeds
    == ((old db).tunes.row(id)?.owner == user.id
      and (old db).saved_tune(id) is some(shown)
      and shown.revision == seen.value.revision
      and shown.status is not :played(_)
      and shown.arrangement.is_playable_on((old db).bells))

  claim if succeeds { tunes.decided_on(old db, db, seen.value) }
  claim if succeeds {
    (old db).saved_tune(id) is some(shown)
      and db.saved_tune(id) is some(saved)
      and saved.status is :approved
      and (saved.details, saved.arrangement) == (shown.details, shown.arrangement)
      and saved.slowed_to == shown.slowed_to
  }

  found = tunes.as_seen(db, user, seen, :decide)
  take_step(edit db, edit tx, found, :approved, (tune, bells) => tune.approve(bells))
}

export mutation ask_for_changes(
  user: User,
  edit db: State,
  edit tx: Tx,
  seen: Seen<Version>,
  message: Message,
) {
  claim if succeeds { tunes.decided_on(old db, db, seen.value) }
  claim if succeeds { db.saved_tune(seen.value.id)?.status == :changes_asked }

  found = tunes.as_seen(db, user, seen, :decide)
  take_step(
    edit db,
    edit tx,
    found,
    :asked_for_changes(message),
    (tune, bells) => tune.ask_for_changes(bells),
  )

  // The proofs of the rules need this spelled out.
  prove (old db).saved_tune(found.id) is some(was)
    and db.saved_tune(found.id) is some(saved)
    and tune_specs.is_request_about(saved, was, db.bells)
}
