// Who may see and do what. Queries and mutations get their tunes from these functions, and don't
// test the user themselves.
import calls
import server/backend { User }
import server/private_rows { Private }
import ./entry { Step }
import ./roles { Role }
import ./state { State, max_lines }
import ./tune { Tune }

// The only way to read a private row. Returns none if it's hidden from this user.
pub fn look_inside<T>(user: User, row: Private<T>) -> read T? {
  from row

  claim (result is not none) == (row.owner == user.id or user.role >= Role.player.rank())

  row.read(private_rows.read_as(if roles.is_player(user.role) { row.owner } else { user.id }))
}

// A tune that a user is allowed to see.
pub data Found { id: Text, family_id: Text, tune: Tune }

// Every tune for a player, and their own for a family.
pub fn visible_tunes(db: State, user: User) -> List<Found> {
  ids = if roles.is_player(user.role) {
    db.tunes.all().keys()
  } else {
    db.tunes.all_with_key(it => it.family, user.id).keys()
  }

  ids.filter_map(id => find(db, user, id))
}

fn find(db: State, user: User, id: Str) -> Found? {
  row = try db.tunes.get(id)
  Found { id, family_id: row.owner, tune: try look_inside(user, row) }
}

pub fn is_own(user: User, found: Found) -> Bool { found.family_id == user.id }

pub type Action = read | write | revise | delete | decide | arrange

// Why someone who can see a tune may not do this to it, or none if they may.
table refusal(action: Action, is_its_family: Bool, is_player: Bool) -> Str? {
  :read or :write    | _     | _     => none
  :revise or :delete | true  | _     => none
  :revise or :delete | false | _     => "Only its family can change or delete a tune."
  :decide            | true  | _     => none
  :decide            | false | _     => "Only its family can approve a tune, or ask for changes."
  :arrange           | _     | true  => none
  :arrange           | _     | false => "Only a player can do that."
}

fn refusal_for(user: User, found: Found, action: Action) -> Str? {
  refusal(action, is_own(user, found), roles.is_player(user.role))
}

// The page offers only these.
pub fn allowed(user: User, found: Found) -> List<Action> {
  Action.all.filter(action => refusal_for(user, found, action) is none)
}

// Another family's tune gets the same answer as one that doesn't exist.
pub fn tune(db: State, user: User, id: Str, action: Action) -> Found {
  found = find(db, user, id)
    else fail calls.not_found("We can't find that tune. It may have been deleted.")
  if refusal_for(user, found, action) is some(reason) { fail calls.forbidden(reason) }
  found
}

pub fn check_may_commission(user: User) {
  if roles.is_player(user.role) { fail calls.forbidden("Only a family can commission a tune.") }
}

// A full conversation mustn't hold up the player, or keep a tune from being approved.
pub fn check_may_add_line(db: State, role: Int, id: Str, step: Step) {
  if roles.is_player(role) or step is :approved or db.history.count_under(id) < max_lines { return }
  fail calls.invalid(
    "This tune's conversation is full. You can still approve the tune, or commission it afresh."
  )
}
