// What a family does with its own tunes.
import calls { Edit, Seen }
import server/backend { Now, Tx, User }
import ./access { Found }
import ./state { State }
import ./tune { Details, Tune }
import ./tunes { Version }

// Anyone can join, and every tune is fitted again when the bells change.
const max_tunes = 20

// Returns the new tune's id.
export mutation add(user: User, now: Now, edit db: State, edit tx: Tx, details: Details) -> Text {
  access.check_may_commission(user)
  if db.tunes.count_by(it => it.family, user.id) >= max_tunes {
    fail calls.invalid("A family can have up to {max_tunes} tunes. Delete one to make room.")
  }

  found = Found { id: tx.new_id(), family_id: user.id, tune: Tune(details, db.bells, now) }
  found.save(edit db)
  found.id
}

export mutation revise(
  user: User,
  now: Now,
  edit db: State,
  id: Text,
  change: Edit<Details>,
) -> Details {
  var found = access.tune(db, user, id, :revise)
  found.tune.revise(change.over(found.tune.details), db.bells, now)
  found.save(edit db)
  found.tune.details
}

export mutation delete(user: User, edit db: State, seen: Seen<Version>) {
  found = tunes.as_seen(db, user, seen, :delete)
  db.tunes.remove(found.id)
}

export mutation approve(user: User, edit db: State, seen: Seen<Version>) {
  var found = tunes.as_seen(db, user, seen, :decide)
  found.tune.approve(db.bells)
  found.save(edit db)
}

export mutation ask_for_changes(user: User, edit db: State, seen: Seen<Version>) {
  var found = tunes.as_seen(db, user, seen, :decide)
  found.tune.ask_for_changes(db.bells)
  found.save(edit db)
}
