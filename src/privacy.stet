// Proves that another family's tune makes no difference to what a family is told. Nothing calls
// this code.
import calls { CallError, Edit, Seen }
import server/backend { Now, Tx, User }
import server/private_rows { Private }
import ./commissions
import ./entry { Message }
import ./history
import ./roles { Role }
import ./state { State }
import ./tune { Details, Tune }
import ./tunes { Version }

// Every export that a family can call with a tune's id. Add a case for each new one.
pub type Request =
  | open(Text)
  | open_to_revise(Text)
  | read_history(Text)
  | write(Text, Message)
  | revise(Text, Edit<Details>)
  | approve(Seen<Version>)
  | ask_for_changes(Seen<Version>, Message)
  | delete(Seen<Version>)

fn Request.tune_id(self) -> Text {
  match self {
    :open(id) | :open_to_revise(id) | :read_history(id) | :write(id, _) | :revise(id, _) => id
    :approve(seen) | :ask_for_changes(seen, _) | :delete(seen) => seen.value.id
  }
}

fn Request.send(self, user: User, now: Now, edit db: State, edit tx: Tx) {
  match self {
    :open(id) => _ = tunes.one(user, now, db, id)
    :open_to_revise(id) => _ = tunes.to_revise(user, now, db, id)
    :read_history(id) => _ = history.of_tune(user, db, id)
    :write(id, message) => history.write(user, edit db, edit tx, id, message)
    :revise(id, change) => _ = commissions.revise(user, now, edit db, edit tx, id, change)
    :approve(seen) => commissions.approve(user, edit db, edit tx, seen)
    :ask_for_changes(seen, message) =>
      commissions.ask_for_changes(user, edit db, edit tx, seen, message)
    :delete(seen) => commissions.delete(user, edit db, seen)
  }
}

// Whatever a family asks about a tune that isn't its own, it gets one fixed refusal, whether or not
// there is such a tune. This doesn't call access.stet, or a slip there would change the rule too.
pub fn refuses_all_alike(
  request: Request,
  user: User,
  now: Now,
  edit db: State,
  edit tx: Tx,
) -> Bool fails nothing {
  claim result

  if user.role >= Role.player.rank() or db.tunes.get(request.tune_id())?.owner == user.id {
    return true
  }

  request.send(user, now, edit db, edit tx) catch refusal {
    return refusal is CallError(told)
      and told == calls.not_found("We can't find that tune. It may have been deleted.")
  }

  false
}

// Adding, changing or deleting another family's tune makes no difference to how any tune is shown.
pub fn shows_the_same(
  user: User,
  now: Now,
  edit db: State,
  id: Text,
  other_id: Text,
  other: Private<Tune>?,
) -> ProofOnly<Bool> fails nothing {
  claim result

  is_own = db.tunes.get(other_id)?.owner == user.id or other?.owner == user.id
  if is_own or user.role >= Role.player.rank() { return proof_only(true) }

  screen = outcome(() => tunes.one(user, now, db, id))
  form = outcome(() => tunes.to_revise(user, now, db, id))
  if other is some(row) { db.tunes.put(other_id, row) } else { db.tunes.remove(other_id) }
  later_screen = outcome(() => tunes.one(user, now, db, id))
  later_form = outcome(() => tunes.to_revise(user, now, db, id))
  proof_only(identical(screen, later_screen) and identical(form, later_form))
}

type Outcome<T, E> = replied(T) | refused(E)

fn outcome<T, E>(query: fn() -> T fails E) -> Outcome<T, E> {
  :replied(query() catch refusal { return :refused(refusal) })
}
