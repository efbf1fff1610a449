// What has to be true of every change to a tune's conversation. state.stet enforces these. They're
// written apart from history.stet, so that one slip can't change both.
import ./state { State, max_lines, opened }

// A line is never rewritten, and is only removed along with its tune.
pub fn is_only_added_to(before: State, after: State, user_id: Str) -> Bool {
  after.history.all_changes(before.history, (key, old_row, new_row) => {
    row = new_row else return not after.tunes.has(key.0)
    old_row is none
      and opened(row).author_id == user_id
      and after.tunes.get(key.0)?.owner == row.owner
  })
}

pub fn has_no_strangers(before: State, after: State, user_id: Str, is_player: Bool) -> Bool {
  after.history.all_changes(before.history, (_, _, new_row) => {
    new_row is none or is_player or new_row?.owner == user_id
  })
}

// A sheet's number counts these lines, so without one, two versions would share a number.
pub fn approval_adds_one_line(before: State, after: State) -> Bool {
  after.tunes.all_changes(before.tunes, (id, _, _) => {
    not gains_approval(before, after, id)
      or after.history.count_under(id) == before.history.count_under(id) + 1
  })
}

pub fn records_just_approvals(before: State, after: State) -> Bool {
  after.history.all_changes(before.history, (key, _, new_row) => {
    row = new_row else return true
    (opened(row).step is :approved) == gains_approval(before, after, key.0)
  })
}

pub fn goes_with_its_tune(before: State, after: State) -> Bool {
  after.tunes.all_changes(before.tunes, (id, _, _) => {
    after.tunes.has(id) or after.history.count_under(id) == 0
  })
}

// This is asked of a family. Once the history is full, only a player can give it something new to
// approve.
pub fn stops_when_full(before: State, after: State) -> Bool {
  after.history.all_changes(before.history, (key, _, new_row) => {
    new_row is none
      or after.history.count_under(key.0) <= max_lines
      or gains_approval(before, after, key.0)
  })
}

fn gains_approval(before: State, after: State, id: Str) -> Bool {
  has_approved(after, id) and not has_approved(before, id)
}

fn has_approved(db: State, id: Str) -> Bool {
  db.tunes.get(id) is some(row) and opened(row).status is :approved
}
