// What the server saves, and the rules that every change has to follow.
import server/members
import server/private_rows { Private }
import server/saved_state
import server/store
import ./roles { Role }
import ./tune { Tune }

// A form shows the message that follows each `where`.
pub type UserName = Text
  where not it.is_blank() and it.char_count() <= 100, "Enter a name of up to 100 characters."

pub data TuneIndexes { family: store.Index<Text> }

pub TuneIndexes is store.Indexes<Text, Private<Tune>> {
  fn add_keys(edit self, _id: Text, row: Private<Tune>) { @family.add(row.owner) }
}

pub type State {
  pub names: store.Table<Text, UserName> = store.Table(),  // by user id

  // By id. Each row's owner is the family that commissioned it.
  pub tunes: store.Table<Text, Private<Tune>, store.InMemory, TuneIndexes> = store.Table(),
}

pub State is store.Tables

pub const database = saved_state.Database<State>.new()

// Users sign in with an email address that they've shown is theirs. Their session is in a cookie.
pub const store_options: saved_state.Options = saved_state.Options {
  members: members.Options {
    token_transport: :cookie,
    names: :confirmed_emails,
    // So that an admin who leaves can be removed by another.
    top_role: Role.admin.rank(),
  },
}

pub State is saved_state.Stored {
  keeps_members = true
  keeps_jobs = true
  staff_role = Role.player.rank()

  // This runs after every change. If a rule is broken, nothing is saved.
  fn rules(before: State, after: State, edit tx: saved_state.Tx) {
    State { names, tunes } = after
    is_player = roles.is_player(tx.role)

    only_own_name = names.all_changes(before.names, (member_id, _, _) => member_id == tx.user_id)
    tx.guard_rule("only a player can set someone else's name", only_own_name or is_player)

    in_own_name = tunes.all_new_values(before.tunes, row => row.owner, id => id == tx.user_id)
    tx.guard_rule("nobody commissions a tune in someone else's name", in_own_name)
  }
}
