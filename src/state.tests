// These tests break each rule on purpose. The mutations never do, so nothing else would notice if
// a rule were weakened or removed.
import time
import ./tune { Details }

// Ann and Bo are families, and Pia is the player.
fn is_allowed(user_id: Str, make_edit: fn(edit State)) -> Bool {
  before = State {}
  role = if user_id == "pia" { Role.player } else { Role.family }
  var after = copy before, tx = saved_state.fake_tx(user_id, Moment.epoch(), role.rank())
  make_edit(edit after)
  saved_state.run_rules(before, after, edit tx)
  tx.broken_rule is none
}

test "only a player can set someone else's name" {
  expect is_allowed(each("ann", "pia"), db => db.names.put("ann", "Ann"))
  expect not is_allowed("bo", db => db.names.put("ann", "Ann"))
}

test "nobody commissions a tune in someone else's name" {
  row = Private("ann", Tune { details: Details { title: "Ours", day: time.date(Moment.epoch()) } })
  expect is_allowed("ann", db => db.tunes.put("1", row))
  expect not is_allowed(each("bo", "pia"), db => db.tunes.put("1", row))
}
