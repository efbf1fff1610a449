import server/scenarios
import ../share/notation
import ../share/pitch
import ./account { signed_in }
import ./commissions { look_at }
import ./main { play_on }
import ./tunes

with scenarios

// The last release before tunes had a rhythm wrote these in a scene, on the bells C4 D4 E4 F4 G4.
// Ann has "Approved" and "Played", which are both `C4 D - | E`, and "Asked", which has a request
// for changes, a shift, two replacements and uneven bars.
const journal_0: [u8] = embed "../test/before_rhythm/state.0"
const journal_1: [u8] = embed "../test/before_rhythm/state.1"
const journal_end: [u8] = embed "../test/before_rhythm/state.end"

fn upgraded(scene: fn()) {
  files: [(Str, [u8])] = [
    ("data/state.0", journal_0),
    ("data/state.1", journal_1),
    ("data/state.end", journal_end),
  ]
  play_on(files, scene)
}

test "tunes that were already saved keep their notes, lengths and stage" {
  upgraded(() => {
    ann = signed_in("ann")
    [played, approved, asked] =
      ann.send(Server.tunes.list()).map(it => look_at(ann, it.id)) else panic("there are three")
    expect (played.stage, approved.stage, asked.stage) == (:played, :approved, :changes_asked)
    for kept in [played, approved] {
      expect kept.arrangement.melody.notes.map(it => (Int(it.pitch), it.start, Int(it.length)))
        == [(60, 0, 12), (62, 12, 24), (64, 36, 12)]
    }

    expect asked.arrangement.shift == -2 and asked.version.revision == 3
    expect asked.arrangement.struck() == [60, 62, 62, 64, 67, 60, 60, 64]
    expect asked.arrangement.melody.notes.map(it => it.length / beat) == [2, 3, 1, 1, 2, 1, 1, 3]
  })
}

type Gap = space | comma | bar_line | two_bar_lines | new_line
type Dash = spaced | joined | long

// The server would refuse to start on a tune for which this was false.
test "any notation of that release is read as its upgraded melody" (
  first: (NoteV1, Gap, Dash),
  rest: List<(NoteV1, Gap, Dash)>,
) {
  written = [first] + rest[..min(rest.size, 299)]
  var text = ""
  for (note, gap, dash) in written {
    between = [" ", ",", "|", " | | ", "\n"][Int(gap)]
    dashes = ["{between}-", "-", "–"][Int(dash)].repeat(note.beats - 1)
    text.add("{pitch.name(note.pitch)}{dashes}{between}")
  }

  expect notation.read(text) == timed(MelodyV1(written.map(it => it.0)))
}
