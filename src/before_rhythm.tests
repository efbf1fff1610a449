import test_tabs { css }
import server/scenarios { kill, start }
import ../share/notation
import ../share/pitch
import ./main { play_on }
import ./tunes
import ./testing/accounts { signed_in }
import ./testing/screens { approval_on, save_limit_on }
import ./testing/steps { look_at }

with scenarios

// The last release before tunes had a rhythm wrote these in a scene, on the bells C4 D4 E4 F4 G4.
// Ann has "Approved" and "Played", which are both `C4 D - | E`, and "Asked", which has a request
// for changes, a shift, two replacements and uneven bars.
const journal_0: [u8] = embed "../test/before_rhythm/state.0"
const journal_1: [u8] = embed "../test/before_rhythm/state.1"
const journal_end: [u8] = embed "../test/before_rhythm/state.end"

fn upgraded(scene: fn()) {
  files: [(Str, [u8])] = [
    ("data/state.0", journal_0),
    ("data/state.1", journal_1),
    ("data/state.end", journal_end),
  ]
  play_on(files, scene)
}

test "tunes that were already saved keep their notes, lengths and stage" {
  upgraded(() => {
    ann = signed_in("ann")
    [played, approved, asked] =
      ann.send(Server.tunes.list()).map(it => look_at(ann, it.id)) else panic("there are three")
    expect (played.stage, approved.stage, asked.stage) == (:played, :approved, :changes_asked)
    for kept in [played, approved] {
      expect kept.arrangement.melody.notes.map(it => (Int(it.pitch), it.start, Int(it.length)))
        == [(60, 0, 12), (62, 12, 24), (64, 36, 12)]
    }

    expect asked.arrangement.shift == -2 and asked.version.revision == 3
    expect asked.arrangement.struck() == [60, 62, 62, 64, 67, 60, 60, 64]
    expect asked.arrangement.melody.notes.map(it => it.length / beat) == [2, 3, 1, 1, 2, 1, 1, 3]
  })
}

test "they have a tempo of 200 and no bars, and saving one unchanged leaves it approved"
    with test_tabs {
  upgraded(() => {
    ann = signed_in("ann")
    [played, approved, _] = ann.send(Server.tunes.list()) else panic("there are three")
    for id in [played.id, approved.id] {
      tab = ann.open_tab("/tunes/{id}")
      expect tab.texts(css(".rhythm")) == List.filled(2, "Tempo 200 beats a minute · Length 0:02")
      expect tab.count(css(".sheet h3, .bar-line")) == 0
    }

    version = look_at(ann, approved.id).version
    form = ann.open_tab("/tunes/{approved.id}/edit")
    expect (form.value("Beats in a bar"), form.value("Tempo")) == ("", "200")
    form.click("Save")
    expect form.texts(css("header .badge")) == ["Approved"]
    expect look_at(ann, approved.id).version == version

    // Once it's saved in the new form, it isn't upgraded again.
    form.click("Edit")
    form.type("Tempo", "90")
    form.click("Save")
    kill()
    start([])
    expect look_at(ann, approved.id).details.tempo == 90
    expect look_at(ann, played.id).details.tempo == 200
  })
}

test "they start with no limit, and one slows all but the tune that was played" with test_tabs {
  upgraded(() => {
    // A scene numbers its own calls as the one that wrote the journal did, so they'd be taken for
    // repeats. The page's aren't.
    (desk, ann) = (signed_in("admin").open_tab("/bells"), signed_in("ann"))
    expect desk.value("Fastest ringing") == ""
    save_limit_on(desk, "120")
    expect ann.send(Server.tunes.list()).map(it => (it.stage, look_at(ann, it.id).slowed_to))
      == [(:played, none), (:ready, 120), (:changes_asked, 120)]
  })
}

test "the approvals that they were already given are counted" with test_tabs {
  upgraded(() => {
    ann = signed_in("ann")
    expect ann.send(Server.tunes.list()).map(it => approval_on(ann.open_tab("/tunes/{it.id}")))
      == ["Approval no. 1", "Approval no. 1", "Not approved"]
  })
}

type Gap = space | comma | bar_line | two_bar_lines | new_line
type Dash = spaced | joined | long

// The server would refuse to start on a tune for which this was false.
test "any notation of that release is read as its upgraded melody" (
  first: (NoteV1, Gap, Dash),
  rest: List<(NoteV1, Gap, Dash)>,
) {
  written = [first] + rest[..min(rest.size, 299)]
  var text = ""
  for (note, gap, dash) in written {
    between = [" ", ",", "|", " | | ", "\n"][Int(gap)]
    dashes = ["{between}-", "-", "–"][Int(dash)].repeat(note.beats - 1)
    text.add("{pitch.name(note.pitch)}{dashes}{between}")
  }

  expect notation.read(text) == timed(MelodyV1(written.map(it => it.0)))
}
