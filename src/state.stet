// What the server saves, and the rules that every change has to follow. What most of those mean is
// spelled out in tune_rules.stet and history_rules.stet.
import server/members
import server/private_rows { Private }
import server/saved_state
import server/store
import ../share/arrangement
import ../share/fitting { Bells }
import ../share/ringing { Limit }
import ./entry { Entry }
import ./history_rules
import ./roles { Role }
import ./tune { Tune }
import ./tune_rules { Change }

// A form shows the message that follows each `where`.
pub type UserName = Text
  where not it.is_blank() and it.char_count() <= 100, "Enter a name of up to 100 characters."

// All that a family can add has a limit, so that one account can't fill the server.
pub const max_tunes = 20
pub const max_lines = 500  // in one tune's history

pub data TuneIndexes { family: store.Index<Text> }

pub TuneIndexes is store.Indexes<Text, Private<Tune>> {
  fn add_keys(edit self, _id: Text, row: Private<Tune>) { @family.add(row.owner) }
}

pub type State {
  pub names: store.Table<Text, UserName> = store.Table(),  // by user id
  pub bells: Bells = Set(),
  pub limit: Limit? = none,  // on how fast they're rung

  // By id. Each row's owner is the family that commissioned it.
  pub tunes: store.Table<Text, Private<Tune>, store.InMemory, TuneIndexes> = store.Table(),

  // By the tune's id and then the entry's. These belong to the tune's family too.
  pub history: store.Table<(Text, Text), Private<Entry>> = store.Table(),
}

pub State is store.Tables

pub const database = saved_state.Database<State>.new()

// Users sign in with an email address that they've shown is theirs. Their session is in a cookie.
pub const store_options: saved_state.Options = saved_state.Options {
  members: members.Options {
    token_transport: :cookie,
    names: :confirmed_emails,
    // So that an admin who leaves can be removed by another.
    top_role: Role.admin.rank(),
  },
}

pub State is saved_state.Stored {
  keeps_members = true
  keeps_jobs = true
  staff_role = Role.player.rank()

  // This runs after every change. If a rule is broken, nothing is saved. A new rule about a change
  // goes in one of these sections, and one about every saved tune goes in `invariants`.
  fn rules(before: State, after: State, edit tx: saved_state.Tx) {
    // A new field won't compile until it's listed here, as a reminder to give it rules.
    State { names: _, bells: _, limit: _, tunes: _, history: _ } = after

    rules_on_who_may_act(before, after, edit tx)
    rules_on_edits_and_approval(before, after, edit tx)
    rules_on_playing(before, after, edit tx)
    rules_on_the_conversation(before, after, edit tx)
    rules_on_size(before, after, edit tx)

    // A rule on playing rests on this. Keep it here, since a function can only pass its callees'
    // `proved require` lines on to the mutations if it has one of its own.
    if not tx.skips_proof {
      proved require if before.approvals_are_playable() { after.approvals_are_playable() }
    }
  }

  // These are also tested on the rows that a new release starts with.
  fn invariants(before: State, after: State, edit checks: saved_state.Checks) {
    playable = all_tunes(before, after, :bells, (_, it) => {
      tune_rules.is_playable_if_approved(it, after.bells)
    })

    kept_playable = checks.keeps_rule("an approved arrangement uses no missing bell", playable)
    proved require kept_playable

    fitted = all_tunes(before, after, :bells, (_, it) => {
      tune_rules.is_fitted_until_approved(it, after.bells)
    })

    kept_fitted = checks.keeps_rule("a tune has the best fit until it's approved", fitted)
    proved require kept_fitted

    unhurried = all_tunes(before, after, :tune_alone, (was, it) => {
      tune_rules.has_same_timing(was, it) or tune_rules.is_never_hurried(it)
    })

    kept_unhurried = checks.keeps_rule("no tune goes faster than its family typed", unhurried)
    proved require kept_unhurried

    in_time = all_tunes(before, after, :limit, (was, it) => {
      tune_rules.has_same_timing(was, it) or tune_rules.suits_limit_until_played(it, after.limit)
    })

    kept_in_time =
      checks.keeps_rule("a tune is slowed just to the limit until it's played", in_time)
    proved require kept_in_time

    right_bars = all_tunes(before, after, :tune_alone, tune_rules.keeps_right_bars)
    kept_right_bars = checks.keeps_rule("no tune is saved with a wrong bar", right_bars)
    proved require kept_right_bars

    as_typed = all_tunes(before, after, :tune_alone, tune_rules.has_typed_melody)
    kept_as_typed = checks.keeps_rule("a tune's melody is the one that its family typed", as_typed)
    proved require kept_as_typed
  }
}

// ## Who may act

fn rules_on_who_may_act(before: State, after: State, edit tx: saved_state.Tx) {
  is_player = roles.is_player(tx.role)

  only_own_name =
    after.names.all_changes(before.names, (member_id, _, _) => member_id == tx.user_id)
  tx.guard_rule("only a player can set someone else's name", only_own_name or is_player)

  kept_bells =
    tx.keeps_rule("only a player changes the bells", is_player or after.bells == before.bells)
  proved require kept_bells

  kept_limit =
    tx.keeps_rule("only a player sets the limit", is_player or after.limit == before.limit)
  proved require kept_limit

  same_family = after.tunes.all_changes(before.tunes, (_, old_row, new_row) => {
    new_row is none or new_row?.owner == (old_row?.owner else tx.user_id)
  })

  kept_same_family = tx.keeps_rule("a tune belongs to whoever commissioned it", same_family)
  proved require kept_same_family

  family_adds = all_tune_changes(before, after, tx, it => it.only_family_commissions())
  kept_family_adds = tx.keeps_rule("only a family commissions a tune", family_adds)
  proved require kept_family_adds

  // A visitor's id is "". The prover doesn't know that nobody else's is, so this is only checked.
  has_account = after.tunes.all_new_values(before.tunes, row => row.owner, owner => owner != "")
  tx.guard_rule("a visitor can't commission a tune", has_account)

  family_edits = all_tune_changes(before, after, tx, it => it.only_family_edits())
  kept_family_edits = tx.keeps_rule("only its family edits or deletes a tune", family_edits)
  proved require kept_family_edits

  family_approves = all_tune_changes(before, after, tx, it => it.only_family_approves())
  kept_family_approves = tx.keeps_rule("only its family approves a tune", family_approves)
  proved require kept_family_approves

  family_asks = all_tune_changes(before, after, tx, it => it.only_family_asks_for_changes())
  kept_family_asks = tx.keeps_rule("only its family asks for changes", family_asks)
  proved require kept_family_asks

  player_proposes = all_tune_changes(before, after, tx, it => it.only_player_proposes())
  kept_player_proposes = tx.keeps_rule("only a player proposes replacements", player_proposes)
  proved require kept_player_proposes
}

// ## Edits and approval

fn rules_on_edits_and_approval(before: State, after: State, edit tx: saved_state.Tx) {
  request_stands = all_tune_changes(before, after, tx, it => it.request_stands_until_answered())
  kept_request_stands =
    tx.keeps_rule("a request for changes stands until it's answered or approved", request_stands)
  proved require kept_request_stands

  carried_over = all_tune_changes(before, after, tx, it => it.carries_replacements_over())
  kept_carried_over = tx.keeps_rule("a replacement is kept just while it stands", carried_over)
  proved require kept_carried_over

  edit_cancels = all_tune_changes(before, after, tx, it => it.edit_cancels_approval())
  kept_edit_cancels = tx.keeps_rule("any edit cancels the approval", edit_cancels)
  proved require kept_edit_cancels

  spared = all_tune_changes(before, after, tx, it => it.spares_playable_approval())
  kept_spared = tx.keeps_rule("new bells spare an approved tune that they can play", spared)
  proved require kept_spared

  only_tempo = all_tune_changes(before, after, tx, it => it.limit_changes_only_tempo())
  kept_only_tempo = tx.keeps_rule("a new limit changes a tune only by its tempo", only_tempo)
  proved require kept_only_tempo

  raises_revision = all_tune_changes(before, after, tx, it => it.raises_revision())
  kept_raises_revision = tx.keeps_rule("every change raises a tune's revision", raises_revision)
  proved require kept_raises_revision
}

// ## Playing

fn rules_on_playing(before: State, after: State, edit tx: saved_state.Tx) {
  played_is_final = all_tune_changes(before, after, tx, it => it.played_is_final())
  kept_played_is_final =
    tx.keeps_rule("a player marks an approved tune as played, and that's final", played_is_final)
  proved require kept_played_is_final

  as_on_the_day = all_tune_changes(before, after, tx, it => it.played_on_the_towers_bells())
  kept_as_on_the_day =
    tx.keeps_rule("a tune is played from its day on, and records the tower's bells", as_on_the_day)
  proved require kept_as_on_the_day

  // This follows from the tune's having been approved, so its proof rests on an invariant.
  rang_true = all_tune_changes(before, after, tx, it => it.played_with_no_missing_bell())
  tx.guard_rule("the bells that a played tune records can play it", rang_true)
  if not tx.skips_proof {
    proved require if before.approvals_are_playable() { rang_true }
  }
}

// The first invariant, said of all the tunes at once.
spec fn State.approvals_are_playable(self) -> Bool {
  every id: Text {
    if @tunes.row(id) is some(row) and opened(row).status is :approved {
      arrangement.has_every_bell(opened(row).arrangement, @bells)
    }
  }
}

pub proof fn a_new_server_has_no_unplayable_approval() { claim State {}.approvals_are_playable() }

// ## The conversation

fn rules_on_the_conversation(before: State, after: State, edit tx: saved_state.Tx) {
  is_honest = history_rules.is_only_added_to(before, after, tx.user_id)
  kept_is_honest =
    tx.keeps_rule("a tune's history is only added to, in the writer's own name", is_honest)
  proved require kept_is_honest

  no_strangers = history_rules.has_no_strangers(before, after, tx.user_id, roles.is_player(tx.role))
  kept_no_strangers = tx.keeps_rule("only its family or a player writes about a tune", no_strangers)
  proved require kept_no_strangers

  is_recorded = history_rules.approval_adds_one_line(before, after)
  kept_is_recorded = tx.keeps_rule("an approval adds just one line", is_recorded)
  proved require kept_is_recorded

  says_approved = history_rules.records_just_approvals(before, after)
  kept_says_approved =
    tx.keeps_rule("a line records an approval just when one is given", says_approved)
  proved require kept_says_approved

  leaves_nothing = history_rules.goes_with_its_tune(before, after)
  kept_leaves_nothing = tx.keeps_rule("a deleted tune leaves no history", leaves_nothing)
  proved require kept_leaves_nothing
}

// ## Size

fn rules_on_size(before: State, after: State, edit tx: saved_state.Tx) {
  few_tunes = after.tunes.all_changes(before.tunes, (_, old_row, new_row) => {
    (none, some(row)) = (old_row, new_row) else return true
    after.tunes.count_by(it => it.family, row.owner) <= max_tunes
  })

  kept_few_tunes = tx.keeps_rule("a family can't add tunes without end", few_tunes)
  proved require kept_few_tunes

  few_lines = roles.is_player(tx.role) or history_rules.stops_when_full(before, after)
  kept_few_lines = tx.keeps_rule("a family can't add lines without end", few_lines)
  proved require kept_few_lines
}

// ## Which tunes a rule looks at

// What an invariant reads besides the tune.
type Reads = bells | limit | tune_alone

// For an invariant. `holds` gets each tune that has changed, after its earlier version if it had
// one. If something else that the invariant reads has changed, it gets every tune, as if it were
// new.
fn all_tunes(before: State, after: State, reads: Reads, holds: fn(Tune?, Tune) -> Bool) -> Bool {
  affects_all = match reads {
    :bells => after.bells != before.bells
    :limit => after.limit != before.limit
    :tune_alone => false
  }

  if affects_all {
    return after.tunes.all().values().all(row => holds(none, opened(row)))
  }

  after.tunes.all_changes(before.tunes, (_, old_row, new_row) => {
    row = new_row else return true
    holds(old_row.map(it => opened(it)), opened(row))
  })
}

// For a rule about a change. `holds` gets each tune that was added, changed or deleted.
fn all_tune_changes(
  before: State,
  after: State,
  tx: saved_state.Tx,
  holds: fn(Change) -> Bool,
) -> Bool {
  after.tunes.all_changes(before.tunes, (_, old_row, new_row) => {
    holds(Change {
      before: old_row.map(row => opened(row)),
      after: new_row.map(row => opened(row)),
      bells: after.bells,
      has_new_bells: after.bells != before.bells,
      has_new_limit: after.limit != before.limit,
      now: tx.now,
      is_by_family: (old_row else new_row)?.owner == tx.user_id,
      is_by_player: roles.is_player(tx.role),
    })
  })
}

// ## Opening rows

// This is only for the rules, and src/main.stet claims that nothing else gets to a row through it.
pub fn opened<T>(row: Private<T>) -> read T {
  from row

  row.read(private_rows.read_as(row.owner)) else panic("its owner can always read a row")
}

// These are never built, so they can't show anyone a row.
pub spec fn contents(row: Private<Tune>) -> Tune { opened(row) }
pub spec fn entry_in(row: Private<Entry>) -> Entry { opened(row) }
pub spec fn State.saved_tune(self, id: Str) -> Tune? { @tunes.row(id).map(row => opened(row)) }
