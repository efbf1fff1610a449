// Reading tunes.
import time
import server/backend { User }
import ./access { Found }
import ./account
import ./state { State }

pub data Summary { key id: Text, title: Text, family: Text, day: time.Date }

// The soonest comes first.
export query list(user: User, db: State) -> List<Summary> {
  access.visible_tunes(db, user).map(found => summary(db, found)).sorted_by(it => it.day)
}

fn summary(db: State, found: Found) -> Summary {
  Summary {
    id: found.id,
    title: found.tune.details.title,
    family: account.name_of(db, found.family_id),
    day: found.tune.details.day,
  }
}
