// The tower's bells and how fast they can be rung, which everyone who is signed in can see and a
// player sets.
import calls { Edit }
import server/backend { Now, Staff, Tx, User }
import ../share/fitting { Bells }
import ../share/ringing { Limit }
import ./access
import ./refitting { update_every_tune }
import ./state { State }
import ./tune { Tune }

export query bells(_: User, db: State) -> Bells { db.bells }
export query limit(_: User, db: State) -> Limit? { db.limit }

// A tune whose day has come may have been rung, which can't be recorded once its approval is gone.
pub data AtRisk { key id: Text, title: Text, can_be_marked_played: Bool }

// The tunes that would lose their approval if the tower had just these bells.
export query approvals_at_risk(
  player: Staff,
  now: Now,
  db: State,
  new_bells: Bells,
) -> List<AtRisk> {
  at_risk(player, now, db, tune => tune.would_lose_approval(new_bells))
}

// The same for a new limit.
export query approvals_at_risk_from_limit(
  player: Staff,
  now: Now,
  db: State,
  new_limit: Limit?,
) -> List<AtRisk> {
  at_risk(player, now, db, tune => tune.status is :approved and tune.would_change_tempo(new_limit))
}

fn at_risk(
  player: Staff,
  now: Moment,
  db: State,
  would_lose_approval: fn(Tune) -> Bool,
) -> List<AtRisk> {
  access.visible_tunes(db, User.of_staff(player))
    .filter(found => would_lose_approval(found.tune))
    .map(found => AtRisk {
      id: found.id,
      title: found.tune.details.title,
      can_be_marked_played: found.tune.can_be_marked_played(now),
    })
}

// The tunes follow in the same change, so none is ever approved with a bell that has gone.
export mutation save_bells(
  player: Staff,
  edit db: State,
  edit tx: Tx,
  change: Edit<Bells>,
) -> Bells {
  earlier = replace(edit db.bells, change.over(db.bells))
  update_every_tune(edit db, edit tx, User.of_staff(player), :new_bells(earlier))
  db.bells
}

// The tunes follow in the same change, so none is ever approved at a tempo that it no longer has.
export mutation save_limit(
  player: Staff,
  edit db: State,
  edit tx: Tx,
  change: Edit<Limit?>,
) -> Limit? {
  db.limit = change.over(db.limit)
  update_every_tune(edit db, edit tx, User.of_staff(player), :new_limit)
  db.limit
}
