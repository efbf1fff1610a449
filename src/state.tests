// These tests break each rule on purpose. The mutations never do, so nothing else would notice if
// a rule were weakened or removed.
import time
import ../share/arrangement { Arrangement }
import ../share/fitting { tower }
import ../share/notation
import ../share/pitch { Pitch }
import ../share/rhythm { BeatsInBar, Tempo }
import ./entry { Step }
import ./tune { Details, Notation, Status }

const few_bells = tower("C4 D4 E4")

// Its second note is missing, and has been replaced by a D.
fn sample(status: Status) -> Tune {
  details = Details { title: "Ours", day: time.date(Moment.epoch()), notation: "C4 C#4 D4 E4" }
  var arranged = Arrangement(notation.read(details.notation), few_bells)
  arranged.replacements[1] = 62
  Tune { details, arrangement: arranged, status }
}

fn add_line(
  edit db: State,
  id: Str,
  author: Str,
  owner: Str = "ann",
  step: Step = :wrote("Hello"),
) {
  db.history.put(("1", id), Private(owner, Entry { at: Moment.epoch(), author_id: author, step }))
}

// Saves Ann's tune, with the line that an approval has to add.
fn save(edit db: State, new: Tune, author: Str) {
  was_approved = db.tunes.get("1") is some(row) and opened(row).status is :approved
  if new.status is :approved and not was_approved {
    add_line(edit db, "new", author, step: :approved)
  }

  db.tunes.put("1", Private("ann", new))
}

fn delete_tune(edit db: State) {
  db.tunes.remove("1")
  db.history.remove(("1", "a"))
}

// Returns the rule that this edit breaks, or "none". Ann's family has one tune, with the given
// status. Bo is another family, and Pia is the player.
fn broken_by(user_id: Str, status: Status, make_edit: fn(edit State)) -> Text {
  var before = State { bells: few_bells }
  before.tunes.insert("1", Private("ann", sample(status)))
  add_line(edit before, "a", author: "ann")
  broken_from(before, user_id, Moment.epoch(), make_edit)
}

// The same, for a tune that goes from `was` to `new` in a tower with these bells.
fn broken_by_saving(
  user_id: Str,
  bells: Bells,
  was: Tune,
  new: Tune,
  now: Moment = Moment.epoch(),
) -> Text {
  var before = State { bells }
  before.tunes.insert("1", Private("ann", was))
  broken_from(before, user_id, now, db => save(edit db, Tune { ..new, revision: 2 }, user_id))
}

fn broken_from(before: State, user_id: Str, now: Moment, make_edit: fn(edit State)) -> Text {
  role = if user_id == "pia" { Role.player } else { Role.family }
  var after = copy before, tx = saved_state.fake_tx(user_id, now, role.rank())
  make_edit(edit after)
  saved_state.run_rules(before, after, edit tx)
  if tx.broken_rule is some(rule) { "{rule.text()}" } else { "none" }
}

fn broken_by_edit(user_id: Str, status: Status, change: fn(edit Tune)) -> Text {
  var edited = sample(status)
  edited.revision += 1
  change(edit edited)
  broken_by(user_id, status, db => save(edit db, edited, user_id))
}

test "only a player sets someone else's name, or changes the bells" {
  expect broken_by(each("ann", "pia"), :open, db => db.names.put("ann", "Ann")) == "none"
  expect broken_by("bo", :open, db => db.names.put("ann", "Ann")).contains("someone else's name")
  expect broken_by("pia", :open, db => _ = db.bells.add(100)) == "none"
  expect broken_by("ann", :open, db => _ = db.bells.add(100)).contains("changes the bells")
}

test "only a player sets the limit" {
  expect broken_by("pia", :open, db => db.limit = 200) == "none"
  expect broken_by("ann", :open, db => db.limit = 200) == "only a player sets the limit"
}

test "a tune belongs to whoever commissioned it" {
  var fresh = sample(:open)
  fresh.arrangement.replacements.clear()
  expect broken_by("bo", :open, db => db.tunes.put("2", Private("bo", fresh))) == "none"
  expect broken_by("bo", :open, db => db.tunes.put("2", Private("ann", fresh))).contains("belongs")
  taker = each("bo", "pia")
  expect broken_by(taker, :open, db => db.tunes.put("1", Private(taker, fresh))).contains("belongs")
}

test "only a family commissions a tune, and only its family asks for changes" {
  var fresh = sample(:open)
  fresh.arrangement.replacements.clear()
  expect broken_by("pia", :open, db => db.tunes.put("2", Private("pia", fresh)))
    == "only a family commissions a tune"
  expect broken_by("", :open, db => db.tunes.put("2", Private("", fresh)))
    == "a visitor can't commission a tune"

  status = each(Status.open, :approved)
  expect broken_by_edit("ann", status, it => it.status = :changes_asked) == "none"
  expect broken_by_edit("pia", status, it => it.status = :changes_asked)
    == "only its family asks for changes"
  expect broken_by_edit(
    "ann",
    status,
    it => (it.details.title, it.status) = ("New", :changes_asked),
  ) == "only its family asks for changes"
}

test "a request for changes stands until it's answered or approved" {
  rule = "a request for changes stands until it's answered or approved"
  expect broken_by_edit("pia", :changes_asked, it => it.status = :open) == "none"
  expect broken_by_edit("ann", :changes_asked, it => it.status = :approved) == "none"
  expect broken_by_edit("ann", :changes_asked, it => it.details.title = "New") == "none"
  expect broken_by("ann", :changes_asked, db => delete_tune(edit db)) == "none"
  expect broken_by_edit("ann", :changes_asked, it => it.status = :open) == rule

  // The player leaves a note without a bell, or changes the bells, or edits a tune of her own.
  expect broken_by_edit("pia", :changes_asked, it => {
    it.arrangement.replacements.clear()
    it.status = :open
  }) == rule

  var reopened = Tune { ..sample(:open), revision: 2 }
  expect broken_by("pia", :changes_asked, db => {
    _ = db.bells.add(100)
    db.tunes.put("1", Private("ann", reopened))
  }) == rule

  var own = State { bells: few_bells }
  own.tunes.insert("1", Private("pia", sample(:changes_asked)))
  reopened.details.title = "New"
  expect broken_from(own, "pia", Moment.epoch(), db => db.tunes.put("1", Private("pia", reopened)))
    == rule
}

test "only its family edits or deletes a tune" {
  expect broken_by_edit("ann", :open, it => it.details.title = "New") == "none"
  expect broken_by("ann", :played(few_bells), db => delete_tune(edit db)) == "none"
  other = each("bo", "pia")
  rule = "only its family edits or deletes a tune"
  expect broken_by_edit(other, :open, it => it.details.title = "New") == rule
  expect broken_by_edit(other, :open, it => it.arrangement.melody.notes[0].length = 24) == rule
  expect broken_by(other, :open, db => delete_tune(edit db)) == rule
  expect broken_by_edit("bo", :approved, it => it.status = :open) == rule
}

test "only its family approves a tune, and only a player proposes replacements" {
  expect broken_by_edit("ann", :open, it => it.status = :approved) == "none"
  expect broken_by_edit("pia", :open, it => it.status = :approved).contains("family approves")
  expect broken_by_edit("pia", :open, it => it.arrangement.replacements[1] = 60) == "none"
  expect broken_by_edit("ann", :open, it => it.arrangement.replacements[1] = 60)
    .contains("proposes")
}

// Ann types another melody, and keeps these replacements.
fn broken_by_retyping(typed: Str, kept: [(Int, Pitch)]) -> Text {
  melody = notation.read(typed)
  broken_by_edit("ann", :open, it => {
    it.details.notation = Notation.of(typed) else panic("that's short enough")
    it.arrangement = Arrangement(copy melody, few_bells)
    it.arrangement.replacements = Map.of(kept, pair => pair)
  })
}

test "a replacement is kept just while it stands" {
  rule = "a replacement is kept just while it stands"
  (same_note, other_note, other_shift) = ("C4 C#4 - D4 E4", "C4 F#4 D4 E4", "D4 C#4 E4 F#4")
  expect broken_by_retyping(same_note, [(1, 62)]) == "none"
  expect broken_by_retyping(same_note, []) == rule
  for typed in [other_note, other_shift] {
    expect broken_by_retyping(typed, []) == "none"
    expect broken_by_retyping(typed, [(1, 62)]) == rule
  }

  var cleared = Tune { ..sample(:open), revision: 2 }
  cleared.arrangement.replacements.clear()
  expect broken_by("pia", :open, db => db.tunes.put("1", Private("ann", cleared))) == "none"
  expect broken_by("ann", :open, db => db.tunes.put("1", Private("ann", cleared))) == rule
  for (new_bell, broken) in [(Pitch(100), rule), (Pitch(61), "none")] {
    expect broken_by("pia", :open, db => {
      _ = db.bells.add(new_bell)
      db.tunes.put("1", Private("ann", cleared))
    }) == broken
  }
}

test "any edit cancels the approval" {
  rule = "any edit cancels the approval"
  expect broken_by_edit("ann", :approved, it => it.details.wishes = "Slowly") == rule
  expect broken_by_edit("ann", :approved, it => it.details.tempo = 80) == rule
  expect broken_by_edit("ann", :approved, it => it.arrangement.melody.notes[0].length = 24) == rule
  expect broken_by_edit("pia", :approved, it => it.arrangement.replacements[1] = 60) == rule
  expect broken_by_edit("ann", :open, it => (it.details.title, it.status) = ("New", :approved))
    == rule
  expect broken_by_edit("ann", :approved, it => (it.details.title, it.status) = ("New", :open))
    == "none"

  var unseen = sample(:approved)
  unseen.arrangement.replacements.clear()
  expect broken_by("bo", :open, db => db.tunes.put("2", Private("bo", unseen))) == rule
}

fn broken_by_refitting(bells: Bells) -> Text {
  refitted = Tune {
    ..sample(:open),
    arrangement: sample(:open).arrangement.refitted_to(bells),
    revision: 2,
  }

  broken_by("pia", :approved, db => {
    db.bells = bells
    db.tunes.put("1", Private("ann", refitted))
  })
}

test "new bells spare an approved tune that they can play" {
  expect broken_by_refitting(tower("C4 D4")) == "none"
  expect broken_by_refitting(tower(each("C4 D4 E4 B8", "C4 C#4 D4 E4")))
    == "new bells spare an approved tune that they can play"
}

// Ann typed a tempo of 300, which a limit of 200 slows to 200. Pia saves a limit, and this edit.
fn broken_by_limit(limit: Limit?, status: Status, change: fn(edit Tune)) -> Text {
  var before = State { bells: few_bells, limit: 200 }
  var saved = Tune { ..sample(status), slowed_to: 200 }
  saved.details.tempo = 300
  before.tunes.insert("1", Private("ann", saved))
  change(edit saved)
  broken_from(before, "pia", Moment.epoch(), db => {
    db.limit = limit
    db.tunes.put("1", Private("ann", saved))
  })
}

fn retime(edit saved: Tune, slowed_to: Tempo?, status: Status = :open) {
  (saved.slowed_to, saved.status, saved.revision) = (slowed_to, status, 2)
}

test "a tune is slowed just to the limit until it's played, and is never hurried" {
  rule = "a tune is slowed just to the limit until it's played"
  expect broken_by_limit(250, :open, it => retime(edit it, 250)) == "none"
  expect broken_by_limit(none, :open, it => retime(edit it, none)) == "none"
  for wrong in [some(Tempo(249)), Tempo(251), none] {
    expect broken_by_limit(250, :open, it => retime(edit it, wrong)) == rule
  }

  for limit in [some(Limit(199)), Limit(201), none] {
    expect broken_by_limit(limit, each(Status.open, :approved), _ => {}) == rule
    expect broken_by_limit(limit, :played(few_bells), _ => {}) == "none"
  }

  expect broken_by_limit(350, :open, it => retime(edit it, 350))
    == "no tune goes faster than its family typed"
}

test "a new tempo from the limit cancels an approval, and leaves a request or a played tune alone" {
  expect broken_by_limit(250, :approved, it => retime(edit it, 250)) == "none"
  expect broken_by_limit(250, :approved, it => retime(edit it, 250, :approved))
    == "any edit cancels the approval"
  expect broken_by_limit(250, :played(few_bells), it => retime(edit it, 250, :played(few_bells)))
    == "any edit cancels the approval"
  expect broken_by_limit(250, :changes_asked, it => retime(edit it, 250, :changes_asked)) == "none"
  expect broken_by_limit(250, :changes_asked, it => retime(edit it, 250)).contains("stands until")
}

test "a new limit changes a tune only by its tempo" {
  rule = "a new limit changes a tune only by its tempo"
  reopened = Private("ann", Tune { ..sample(:open), revision: 2 })
  expect broken_by("pia", :approved, db => {
    db.limit = 200
    db.tunes.put("1", reopened)
  }) == rule

  expect broken_by_limit(250, :open, it => {
    retime(edit it, 250)
    it.arrangement.replacements[1] = 60
  }) == rule
}

test "every change raises a tune's revision" {
  rule = "every change raises a tune's revision"
  stale = each(1, 0)
  expect broken_by_edit("ann", :open, it => (it.details.title, it.revision) = ("New", stale))
    == rule
  expect broken_by_edit("ann", :open, it => (it.status, it.revision) = (:approved, stale)) == rule
  expect broken_by_edit("pia", :open, it => {
    it.arrangement.replacements[1] = 60
    it.revision = stale
  }) == rule
}

test "a player marks an approved tune as played, and that's final" {
  expect broken_by_edit("pia", :approved, it => it.status = :played(few_bells)) == "none"
  expect broken_by_edit("pia", :open, it => it.status = :played(few_bells)).contains("final")
  expect broken_by_edit("ann", :approved, it => it.status = :played(few_bells)).contains("final")
  expect broken_by_edit(each("ann", "pia"), :played(few_bells), it => it.status = :open)
    .contains("final")
}

test "a tune is played from its day on, and records the tower's bells" {
  rule = "a tune is played from its day on, and records the tower's bells"
  for recorded in [Set<Pitch>(), tower("C4 D4"), tower("C4 D4 E4 F4")] {
    expect broken_by_edit("pia", :approved, it => it.status = :played(recorded)) == rule
  }

  // Its day is 1 January 1970, which began in Kiribati at 10:00 UTC on the day before.
  (approved, played) = (sample(:approved), sample(:played(few_bells)))
  expect broken_by_saving("pia", few_bells, approved, played, Moment.epoch() - 14h) == "none"
  expect broken_by_saving("pia", few_bells, approved, played, Moment.epoch() - 14h - 1s) == rule
}

test "the bells that a played tune records can play it" {
  too_few = tower("C4 D4")
  expect broken_by_saving("pia", too_few, sample(:approved), sample(:played(too_few)))
    == "the bells that a played tune records can play it"
}

test "an approved arrangement uses no missing bell" {
  rule = "an approved arrangement uses no missing bell"
  expect broken_by("pia", :approved, db => db.bells = tower("C4 D4")) == rule
  expect broken_by("pia", :played(few_bells), db => db.bells = tower("C4 D4")) == "none"
  expect broken_by_saving("ann", tower("C4 D4"), sample(:open), sample(:approved)) == rule
}

test "a tune has the best fit until it's approved" {
  expect broken_by_edit("pia", :open, it => {
    it.arrangement = Arrangement { melody: it.arrangement.melody, shift: 1 }
  }).contains("best fit")

  expect broken_by_edit("pia", :open, it => it.arrangement.replacements[0] = 62)
    .contains("best fit")
  expect broken_by("pia", :open, db => _ = db.bells.add(61)).contains("best fit")
  expect broken_by("pia", :approved, db => _ = db.bells.add(61)) == "none"
}

test "a tune's melody is the one that its family typed" {
  rule = "a tune's melody is the one that its family typed"
  expect broken_by_edit("ann", :open, it => it.arrangement.melody.notes[0].length = 24) == rule
  expect broken_by_edit("ann", :open, it => it.arrangement.melody.notes[0].pitch = 62) == rule
  expect broken_by_edit("ann", :open, it => it.details.notation = each("C4 C#4 D4", "H4")) == rule
  expect broken_by_edit("ann", :open, it => it.details.notation = "c c# | d e") == "none"

  var fresh = sample(:open)
  fresh.arrangement.replacements.clear()
  fresh.details.notation = "E4 D4 C#4 C4"
  expect broken_by("bo", :open, db => db.tunes.put("2", Private("bo", fresh))) == rule
}

// Ann says how many beats are in a bar, and where the bars of her four beats end.
fn broken_by_barring(beats_in_bar: BeatsInBar?, ends: [Int]) -> Text {
  broken_by_edit("ann", :open, it => {
    it.details.notation = "C4 | C#4 D4 | E4"
    it.details.beats_in_bar = beats_in_bar
    it.arrangement.melody.bar_ends = ends.map(beats => beats * 12)
  })
}

test "no tune is saved with a wrong bar" {
  rule = "no tune is saved with a wrong bar"
  expect broken_by_barring(2, [1, 3, 4]) == "none" and broken_by_barring(none, []) == "none"
  expect broken_by_barring(3, [1, 3, 4]) == rule and broken_by_barring(none, [1, 3, 4]) == rule
  wrong: List<List<Int>> = [[], [4], [3, 4], [1, 4], [1, 3], [0, 2, 4], [2, 4, 4]]
  for ends in wrong { expect broken_by_barring(2, ends) == rule }
  expect broken_by_barring(2, [2, 4]) == "a tune's melody is the one that its family typed"
}

test "a tune's history is only added to, in the writer's own name, and goes with the tune" {
  expect broken_by("pia", :open, db => add_line(edit db, "b", author: "pia")) == "none"
  rule = "a tune's history is only added to, in the writer's own name"
  expect broken_by("pia", :open, db => add_line(edit db, "b", author: "ann")) == rule
  expect broken_by("bo", :open, db => add_line(edit db, "b", author: "bo", owner: "bo")) == rule
  expect broken_by("pia", :open, db => add_line(edit db, "a", author: "pia")) == rule
  expect broken_by("ann", :open, db => db.history.remove(("1", "a"))) == rule
  expect broken_by("ann", :open, db => db.tunes.remove("1")) == "a deleted tune leaves no history"
}

test "only its family or a player writes about a tune" {
  for writer in ["ann", "pia", "bo", ""] {
    expect broken_by(writer, :open, db => add_line(edit db, "b", author: writer))
      == if writer is "ann" | "pia" {
        "none"
      } else {
        "only its family or a player writes about a tune"
      }
  }
}

// Ann's tune goes from this status to approved, and she adds these lines.
fn broken_by_approving(from: Status, steps: [Step]) -> Text {
  broken_by("ann", from, db => {
    db.tunes.put("1", Private("ann", Tune { ..sample(:approved), revision: 2 }))
    for i, step in steps { add_line(edit db, "{i}", author: "ann", step: step) }
  })
}

test "each approval adds the one line that numbers it, and nothing else adds such a line" {
  expect broken_by_approving(:open, [:approved]) == "none"
  expect broken_by_approving(:open, []) == "an approval adds just one line"
  expect broken_by_approving(:open, [:approved, :approved]) == "an approval adds just one line"

  rule = "a line records an approval just when one is given"
  expect broken_by_approving(:open, [:revised]) == rule
  expect broken_by_approving(:approved, [:approved]) == rule
  expect broken_by("ann", :open, db => add_line(edit db, "b", "ann", step: :approved)) == rule
}

test "a family can't add tunes without end" {
  var before = State { bells: few_bells }, fresh = sample(:open)
  fresh.arrangement.replacements.clear()
  (count, broken) = each((19, "none"), (20, "a family can't add tunes without end"))
  for n in 0..count { before.tunes.insert("{n}", Private("ann", fresh)) }
  expect broken_from(
    before,
    "ann",
    Moment.epoch(),
    db => db.tunes.put("new", Private("ann", fresh)),
  ) == broken
  expect broken_from(before, "bo", Moment.epoch(), db => db.tunes.put("new", Private("bo", fresh)))
    == "none"
}

// Ann's tune has `count` lines, and someone adds another as it goes from one status to the next.
fn broken_by_line(user_id: Str, count: Int, from: Status = :open, to: Status = :open) -> Text {
  var before = State { bells: few_bells }
  before.tunes.insert("1", Private("ann", sample(from)))
  for n in 0..count { add_line(edit before, "{n}", author: "ann") }
  broken_from(before, user_id, Moment.epoch(), db => {
    add_line(edit db, "new", author: user_id)
    if to != from { save(edit db, Tune { ..sample(to), revision: 2 }, user_id) }
  })
}

test "a family can't add lines without end" {
  rule = "a family can't add lines without end"
  expect broken_by_line("ann", 499) == "none" and broken_by_line("ann", 500) == rule
  expect broken_by_line("pia", 500) == "none"
  expect broken_by_line("ann", 500, to: :approved) == "none"
  expect broken_by_line("ann", 500, from: :approved, to: each(Status.approved, :changes_asked))
    == rule
}
