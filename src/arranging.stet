// What a player does with a family's tune.
import calls { Seen }
import server/backend { Now, Staff, User }
import ../share/arrangement { Replacements }
import ./state { State }
import ./tunes { Version }

// These take the place of all the earlier replacements. Some notes may be left for later.
export mutation propose(
  player: Staff,
  edit db: State,
  seen: Seen<Version>,
  replacements: Replacements,
) {
  var found = tunes.as_seen(db, User.of_staff(player), seen, :arrange)
  found.tune.propose(replacements, db.bells)
  found.save(edit db)
}

export mutation fit_again(player: Staff, edit db: State, seen: Seen<Version>) {
  var found = tunes.as_seen(db, User.of_staff(player), seen, :arrange)
  found.tune.fit_again(db.bells)
  found.save(edit db)
}

export mutation mark_played(player: Staff, now: Now, edit db: State, seen: Seen<Version>) {
  var found = tunes.as_seen(db, User.of_staff(player), seen, :arrange)
  found.tune.mark_played(db.bells, now)
  found.save(edit db)
}
