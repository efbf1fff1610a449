// The tower's bells, which everyone who is signed in can see and a player lists.
import calls { Edit }
import server/backend { Staff, User }
import ../share/fitting { Bells }
import ./state { State }

export query bells(_: User, db: State) -> Bells { db.bells }

export mutation save_bells(_: Staff, edit db: State, change: Edit<Bells>) -> Bells {
  db.bells = change.over(db.bells)
  db.bells
}
