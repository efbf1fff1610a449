// What a player does with a family's tune.
import calls { Seen }
import time
import server/backend { Staff, Tx, User }
import ../share/arrangement { Replacements }
import ./history { take_step }
import ./state { State }
import ./tune_specs
import ./tunes { Version }

// These take the place of all the earlier replacements. Some notes may be left for later.
export mutation propose(
  player: Staff,
  edit db: State,
  edit tx: Tx,
  seen: Seen<Version>,
  replacements: Replacements,
) {
  claim if succeeds { tunes.decided_on(old db, db, seen.value) }
  claim if succeeds {
    db.saved_tune(seen.value.id)?.arrangement.replacements == replacements
  }

  found = tunes.as_seen(db, User.of_staff(player), seen, :arrange)
  take_step(edit db, edit tx, found, :proposed, (tune, bells) => tune.propose(replacements, bells))

  // The proofs of the rules need this spelled out.
  prove identical(db.tunes, old db.tunes)
    or ((old db).saved_tune(found.id) is some(was)
      and db.saved_tune(found.id) is some(saved)
      and tune_specs.is_proposal_for(saved, was, db.bells))
}

export mutation fit_again(player: Staff, edit db: State, edit tx: Tx, seen: Seen<Version>) {
  claim if succeeds { tunes.decided_on(old db, db, seen.value) }
  claim if succeeds { db.saved_tune(seen.value.id)?.status == :open }

  found = tunes.as_seen(db, User.of_staff(player), seen, :arrange)
  take_step(edit db, edit tx, found, :fitted_again, (tune, bells) => tune.fit_again(bells))

  // The proofs of the rules need this spelled out.
  prove (old db).saved_tune(found.id) is some(was)
    and db.saved_tune(found.id) is some(saved)
    and tune_specs.is_refit_of(saved, was, db.bells)
}

export mutation mark_played(player: Staff, edit db: State, edit tx: Tx, seen: Seen<Version>) {
  claim if succeeds { tunes.decided_on(old db, db, seen.value) }
  claim if succeeds { db.saved_tune(seen.value.id)?.status == :played(db.bells) }

  found = tunes.as_seen(db, User.of_staff(player), seen, :arrange)
  now = tx.now
  take_step(edit db, edit tx, found, :played, (tune, bells) => tune.mark_played(bells, now))

  // The proofs of the rules need these spelled out.
  prove db.bells == (old db).bells and tx.now == now
  prove (old db).saved_tune(found.id) is some(was)
    and db.saved_tune(found.id) is some(saved)
    and tune_specs.is_playing_of(saved, was, db.bells)
    and saved.details.day <= time.date(now + 14h)
}
