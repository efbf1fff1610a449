// Each tune's history, in which its family and the player also write to each other.
import calls
import server/backend { Tx, User }
import server/private_rows { Private }
import ../share/fitting { Bells }
import ./access { Found }
import ./account
import ./entry { Entry, Message, Step }
import ./news
import ./state { State }
import ./tune { Tune }

const most_shown = 200

// Lines are numbered from 1 within their tune. Their saved ids count up across all the tunes, so
// the gaps between those would tell a family how many others a change of bells had touched.
pub data ShownEntry {
  key number: Int,
  at: Moment,
  author: Text,
  step: Step,
  canceled_approval: Bool,
}

// The newest comes first.
export query of_tune(user: User, db: State, id: Text) -> List<ShownEntry> {
  found = access.tune(db, user, id, :read)
  latest = db.history.all().under(found.id).reversed().limit(most_shown).values()
  total = db.history.count_under(found.id)
  List.filled_by(latest.size, i => {
    saved = line_in(user, latest[i])
    ShownEntry {
      number: total - i,
      at: saved.at,
      author: account.name_of(db, saved.author_id),
      step: saved.step,
      canceled_approval: saved.canceled_approval,
    }
  })
}

// Which of its approvals a tune has, if any. Each adds a line, so they can be counted from those.
pub fn approval_number(db: State, user: User, found: Found) -> Int? {
  if found.tune.status is not :approved | :played(_) { return none }
  var approvals = 0
  for row in db.history.all().under(found.id) {
    // This doesn't copy the messages, of which a player's list may pass very many.
    if row.read(it => line_in(user, it).step is :approved) { approvals += 1 }
  }

  approvals
}

// Whether the latest message is someone else's, and the other side has added no line since. The
// tune's family is one side, and everyone else is the other.
pub fn has_message_for(db: State, user: User, found: Found) -> Bool {
  var family_went_on = false, others_went_on = false
  for row in db.history.all().under(found.id).reversed() {
    line = line_in(user, row.value())
    is_by_family = line.author_id == found.family_id
    match line.step {
      :wrote(_) => {
        is_answered = if is_by_family { others_went_on } else { family_went_on }
        return line.author_id != user.id and not is_answered
      }
      :changed_bells | :changed_limit => {}  // Their author needn't have looked at this tune.
      else => if is_by_family { family_went_on = true } else { others_went_on = true }
    }
  }

  false
}

// For a tune that this user has found.
fn line_in(user: User, row: Private<Entry>) -> read Entry {
  from row

  access.look_inside(user, row) else panic("an entry has the same owner as its tune")
}

export mutation write(user: User, edit db: State, edit tx: Tx, id: Text, message: Message) {
  record(edit db, edit tx, access.tune(db, user, id, :write), :wrote(message))
}

// Makes a change to a tune. If that changes anything, it's saved with a line in the history.
pub fn take_step(
  edit db: State,
  edit tx: Tx,
  found: Found,
  step: Step,
  change: fn(edit Tune, Bells) fails calls.CallError,
) {
  var changed = copy found.tune
  change(edit changed, db.bells)
  if changed == found.tune { return }
  canceled_approval = found.tune.status is :approved and changed.status is :open | :changes_asked
  db.tunes.put(found.id, Private(found.family_id, changed))
  record(edit db, edit tx, Found { ..found, tune: changed }, step, canceled_approval)
}

// Adds a line to the history, and tells the family if it's news to them.
pub fn record(
  edit db: State,
  edit tx: Tx,
  found: Found,
  step: Step,
  canceled_approval: Bool = false,
) {
  line = Entry { at: tx.now, author_id: tx.user_id, step, canceled_approval }
  add_line(edit db, edit tx, found, line)
  news.tell_family(edit tx, found, line, db.bells)
}

fn add_line(edit db: State, edit tx: Tx, found: Found, line: Entry) {
  access.check_may_add_line(db, tx.role, found.id, line.step)
  db.history.insert((found.id, tx.new_id()), Private(found.family_id, line))
}

pub fn erase(edit db: State, id: Str) { _ = db.history.remove_range(:under(id)) }
