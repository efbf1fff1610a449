// Who may see and do what. Queries and mutations get their tunes from these functions, and don't
// test the user themselves.
import server/backend { User }
import server/private_rows { Private }
import ./roles { Role }
import ./state { State }
import ./tune { Tune }

// The only way to read a private row. Returns none if it's hidden from this user.
pub fn look_inside<T>(user: User, row: Private<T>) -> read T? {
  from row

  claim (result is not none) == (row.owner == user.id or user.role >= Role.player.rank())

  row.read(private_rows.read_as(if roles.is_player(user.role) { row.owner } else { user.id }))
}

// A tune that a user is allowed to see.
pub data Found { id: Text, family_id: Text, tune: Tune }

// Every tune for a player, and their own for a family.
pub fn visible_tunes(db: State, user: User) -> List<Found> {
  ids = if roles.is_player(user.role) {
    db.tunes.all().keys()
  } else {
    db.tunes.all_with_key(it => it.family, user.id).keys()
  }

  ids.filter_map(id => find(db, user, id))
}

fn find(db: State, user: User, id: Str) -> Found? {
  row = try db.tunes.get(id)
  Found { id, family_id: row.owner, tune: try look_inside(user, row) }
}
