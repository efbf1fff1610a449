// The number of each approval, by which a player can tell that a printout is out of date.
import test_tabs { css }
import server/scenarios { TestClient, kill, start }
import ../share/pitch { Pitch }
import ./commissions
import ./main { play }
import ./tower
import ./testing/runs { attempt, other_than }
import ./testing/samples { details, today }
import ./testing/screens { approval_on }
import ./testing/set_ups { set_up_approved, set_up_tower }
import ./testing/steps {
  approve, ask_for_changes, commission, fit_it_again, look_at, mark_as_played, revise_to, seen_by,
  send_message, send_replacements, set_bells, set_limit,
}

with scenarios

test "a sheet says which approval it's from, and the player's list marks a later one"
    with test_tabs {
  set_time_limit(120s)
  play(() => {
    (player, ann) = set_up_tower()
    id = commission(ann, "C4 D4 E4", day: today)
    sheet = player.open_tab("/tunes/{id}")
    badges = css("main .badge")
    expect approval_on(sheet) == "Not approved"

    for _ in 0..2 { approve(ann, id) }
    sheet.reload()
    expect approval_on(sheet) == "Approval no. 1"
    expect player.open_tab("/").texts(badges) == ["Approved"]
    sheet.set_printing(true)
    expect sheet.is_visible("Approval no. 1") and not sheet.is_visible("Print")

    revise_to(ann, id, details("G4 F4 E4", day: today))
    sheet.reload()
    expect sheet.is_visible("Not approved") and approval_on(sheet) == "Not approved"

    approve(ann, id)
    for bells in ["C4 D4 E4 F4 G4", "C4 D4 E4 F4 G4 A4"] {
      set_bells(player, bells)
      sheet.reload()
      expect approval_on(sheet) == "Approval no. 2"
      expect player.open_tab("/").texts(badges) == ["Approved", "Approved again (no. 2)"]
    }

    mark_as_played(player, id)
    expect approval_on(ann.open_tab("/tunes/{id}")) == "Approval no. 2"
    expect player.open_tab("/").texts(badges) == ["Played"]
  })
}

test "approvals count after the conversation has stopped showing them, and only for their tune"
    with test_tabs {
  set_time_limit(120s)
  play(() => {
    (player, ann) = set_up_tower()
    (twice, once) = (commission(ann, "C4 D4 E4"), commission(ann, "C4 D4 E4"))
    for id in [twice, once] { approve(ann, id) }
    revise_to(ann, twice, details("C4 D4 E4", title: "Another"))
    approve(ann, twice)
    for _ in 0..200 { send_message(ann, twice, "Hello") }

    kill()
    start([])
    expect approval_on(player.open_tab("/tunes/{twice}")) == "Approval no. 2"
    expect approval_on(player.open_tab("/tunes/{once}")) == "Approval no. 1"
  })
}

test "a numbered sheet has the approved notes, whatever a player is trying out" with test_tabs {
  play(() => {
    (player, _, id) = set_up_approved()
    desk = player.open_tab("/tunes/{id}")
    desk.click("Use the nearest bells")
    expect desk.value("Bell for note 2") == "60" and approval_on(desk) == "Approval no. 1"
    expect desk.texts(css(".sheet .replaced span")) == ["D4", "C4"]
  })
}

// ## Any run of steps

// Each of these can be taken again, and then mostly puts back what it changed.
type Step =
  | retitles
  | changes_note
  | changes_rhythm
  | changes_tempo
  | asks
  | writes
  | player_proposes
  | player_fits_again
  | player_marks_played
  | gains_bell
  | moves_octave
  | changes_limit

// The Bool says whether the family then presses Approve.
type Steps = List<(Step, Bool)> where it.size <= 6

const first_melody = "C4/2 C#4 D4 E4 G4"

// Ann's form is saved after every step, even if it's unchanged.
fn Step.take_on(self, player: TestClient, ann: TestClient, id: Str) {
  shown = look_at(ann, id)
  var edited = copy shown.details
  match self {
    :retitles => edited.title = other_than(edited.title, "Ours", "Another")
    :changes_note =>
      edited.notation = other_than(edited.notation, "C4/2 C#4 D4 E4 F4", first_melody)
    :changes_rhythm =>
      edited.notation = other_than(edited.notation, "C4/2 C#4 D4 E4. G4", first_melody)
    :changes_tempo => edited.tempo = other_than(edited.tempo, 90, 100)
    :asks => attempt(() => ask_for_changes(ann, id, "Higher, please"))
    :writes => send_message(ann, id, "Hello")
    :player_proposes => {
      bell = Pitch(other_than(shown.arrangement.struck_at(1), 62, 64) + shown.arrangement.shift)
      attempt(() => send_replacements(player, id, [(1, bell)]))
    }
    :player_fits_again => attempt(() => fit_it_again(player, id))
    :player_marks_played => attempt(() => mark_as_played(player, id))
    :gains_bell => set_bells(player, "C4 C#4 D4 E4 F4 G4")
    :moves_octave => set_bells(player, "C5 C#5 D5 E5 F5 G5")
    :changes_limit => set_limit(player, other_than(player.send(Server.tower.limit()), 120, 150))
  }

  attempt(() => revise_to(ann, id, edited))
}

test "approvals are numbered in turn, and two sheets with one number are rung alike" (steps: Steps)
    with test_tabs {
  set_time_limit(120s)
  play(() => {
    (player, ann) = set_up_tower()
    id = commission(ann, first_melody, day: today)
    (sheet, list) = (player.open_tab("/tunes/{id}"), player.open_tab("/"))
    var given = 0, printed = Map<Text, List<Text>>()
    for (step, is_then_approved) in [(Step.player_proposes, true)] + steps {
      step.take_on(player, ann, id)
      if is_then_approved {
        was_approved = look_at(ann, id).stage is :approved
        reply = ann.post_call(Server.commissions.approve(seen_by(ann, id)))
        if reply.status() == 200 and not was_approved { given += 1 }
      }

      for tab in [sheet, list] { tab.reload() }
      stage = look_at(ann, id).stage
      expect list.texts(css(".badge")).filter(it => it.contains("again")).join(", ")
        == if stage is :approved and given > 1 { "Approved again (no. {given})" } else { "" }
      if stage is not :approved | :played {
        expect approval_on(sheet) == "Not approved"
        continue
      }

      to_ring = sheet.texts(css(".rhythm, .sheet li"))
      expect printed.get_or_insert(approval_on(sheet), to_ring) == to_ring
      expect approval_on(sheet) == "Approval no. {given}"
    }
  })
}
