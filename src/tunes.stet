// Tunes as the page is shown them.
import calls { Seen }
import time
import server/backend { Now, User }
import ../share/arrangement { Arrangement }
import ../share/fitting { Bells }
import ../share/rhythm { Tempo }
import ./access { Action, Found }
import ./account
import ./history
import ./roles { Role }
import ./state { State }
import ./tune { Details, Stage }

// A screen may be out of date, so a decision comes with the version that was on it.
pub data Version { key id: Text, revision: Int }

pub data ShownTune {
  version: Version,
  family: Text,
  is_own: Bool,
  details: Details,
  arrangement: Arrangement,
  slowed_to: Tempo?,
  stage: Stage,
  approval: Int?,  // its number
  has_better_fit: Bool,
  can_be_marked_played: Bool,
  allowed: List<Action>,
}

// The bells come with the tune, so that the page never draws one against an older list.
pub data TuneAndBells { tune: ShownTune, bells: Bells }

// A tune in a list. `changes` counts the notes that are missing or replaced, and `opening` has the
// first few pitches.
pub data Summary {
  key id: Text,
  title: Text,
  occasion: Text,
  family: Text,
  day: time.Date,
  stage: Stage,
  approval: Int?,
  seconds: Int,
  shift: Int,
  changes: Int,
  opening: List<Int>,
  has_new_message: Bool,
}

const opening_size = 20

// The soonest comes first.
export query list(user: User, db: State) -> List<Summary> {
  claim if succeeds and user.role < Role.player.rank() {
    every listed in result { db.tunes.row(listed.id)?.owner == user.id }
  }

  access.visible_tunes(db, user).map(found => summary(db, user, found)).sorted_by(it => it.day)
}

export query one(user: User, now: Now, db: State, id: Text) -> TuneAndBells {
  claim succeeds
    == (db.tunes.row(id) is some(row) and (row.owner == user.id or user.role >= Role.player.rank()))

  // What's shown is the very version that a decision from this screen will name.
  claim if succeeds {
    db.saved_tune(id) is some(saved)
      and result.tune.version == Version { id, revision: saved.revision }
      and (result.tune.details, result.tune.arrangement) == (saved.details, saved.arrangement)
      and result.tune.slowed_to == saved.slowed_to
      and (result.tune.stage is :approved) == (saved.status is :approved)
      and (result.tune.approval is not none) == (saved.status is :approved | :played(_))
  }

  found = access.tune(db, user, id, :read)
  TuneAndBells { tune: shown(db, user, found, now), bells: found.tune.bells(db.bells) }
}

// This spares someone from filling in a form that they couldn't save.
export query to_revise(user: User, now: Now, db: State, id: Text) -> TuneAndBells {
  found = access.tune(db, user, id, :revise)
  found.tune.check_not_played()
  TuneAndBells { tune: shown(db, user, found, now), bells: db.bells }
}

fn shown(db: State, user: User, found: Found, now: Moment) -> ShownTune {
  ShownTune {
    version: version_of(found),
    family: account.name_of(db, found.family_id),
    is_own: access.is_own(user, found),
    details: found.tune.details,
    arrangement: found.tune.arrangement,
    slowed_to: found.tune.slowed_to,
    stage: found.tune.stage(db.bells),
    approval: history.approval_number(db, user, found),
    has_better_fit: found.tune.has_better_fit(db.bells),
    can_be_marked_played: found.tune.can_be_marked_played(now),
    allowed: access.allowed(user, found),
  }
}

fn summary(db: State, user: User, found: Found) -> Summary {
  tune.Tune { details, arrangement: arranged, .. } = found.tune
  Summary {
    id: found.id,
    title: details.title,
    occasion: details.occasion,
    family: account.name_of(db, found.family_id),
    day: details.day,
    stage: found.tune.stage(db.bells),
    approval: history.approval_number(db, user, found),
    has_new_message: history.has_message_for(db, user, found),
    seconds: rhythm.seconds_of(arranged.melody.length, found.tune.tempo()),
    shift: arranged.shift,
    changes: arranged.replacements.size + arranged.unplayable_count(found.tune.bells(db.bells)),
    opening: arranged.melody.notes[..min(arranged.melody.notes.size, opening_size)].map(
      note => Int(note.pitch)
    ),
  }
}

fn version_of(found: Found) -> Version { Version { id: found.id, revision: found.tune.revision } }

// Returns the tune that someone is deciding on, unless it has changed since they saw it.
pub fn as_seen(db: State, user: User, seen: Seen<Version>, action: Action) -> Found {
  found = access.tune(db, user, seen.value.id, action)
  seen.check_unchanged(version_of(found))
  found
}

// For the claims of a mutation that takes a version: that was the saved one, and no other tune has
// changed.
pub spec fn decided_on(before: State, after: State, version: Version) -> Bool {
  before.saved_tune(version.id)?.revision == version.revision
    and after.tunes.differs_only_at(before.tunes, version.id)
}
