// What becomes of a family's request for changes.
import calls { Edit }
import tasks
import test_tabs { css }
import server/scenarios { TestClient, checkpoint, wait }
import ../share/pitch { Pitch }
import ./arranging
import ./commissions
import ./main { play }
import ./tunes
import ./testing/accounts { give_role }
import ./testing/samples { details, melody }
import ./testing/set_ups { set_up_ready }
import ./testing/steps {
  approve, ask_for_changes, look_at, revise_to, seen_by, send_message, send_replacements, set_bells,
}

with scenarios

// The player has sent D4 for note 2 and C4 for note 6, and Ann has asked for changes.
fn set_up_asked() -> (TestClient, TestClient, Text) {
  (player, ann, id) = set_up_ready()
  ask_for_changes(ann, id, "Another bell on note 2, please")
  wait(30s)  // for the mail about the proposal
  (player, ann, id)
}

fn badge(client: TestClient, id: Str) -> Text {
  client.open_tab("/tunes/{id}").texts(css("header .badge")).join(", ")
}

fn need_you(player: TestClient) -> Text { copy player.open_tab("/").texts(css("dd"))[0] }

test "a request outlasts a new title, until the player sends the tune back" with test_tabs {
  play(() => {
    (player, ann, id) = set_up_asked()
    since = checkpoint()
    revise_to(ann, id, details(melody, title: "Our Song"))
    expect badge(ann, id) == "Changes asked for" and badge(player, id) == "Changes asked for"
    expect need_you(player) == "1"

    player.open_tab("/tunes/{id}").click("Send it back as it is")
    wait(30s)
    expect badge(ann, id) == "Ready for you to approve" and need_you(player) == "0"
    expect since.outgoing_calls("MAIL ann@example.com").size == 1
  })
}

test "a request outlasts a new bell, and doesn't come back once it's approved" with test_tabs {
  play(() => {
    (player, ann, id) = set_up_asked()
    since = checkpoint()
    set_bells(player, "C4 C#4 D4 E4 F4 G4")
    wait(30s)
    arranged = look_at(ann, id).arrangement
    expect arranged.shift == 0 and arranged.replacements.is_empty()
    expect badge(ann, id) == "Changes asked for"
    expect since.outgoing_calls("MAIL ann@example.com").is_empty()

    ann.open_tab("/tunes/{id}").click("Approve")
    expect badge(ann, id) == "Approved"
    revise_to(ann, id, details(melody, title: "Our Song"))
    expect badge(ann, id) == "Ready for you to approve" and need_you(player) == "0"
  })
}

test "a request outlasts a note that has no bell, and Save for now" with test_tabs {
  play(() => {
    (player, ann, id) = set_up_asked()
    revise_to(ann, id, details("{melody} Eb4"))
    expect look_at(ann, id).arrangement.struck() == [60, 62, 62, 64, 67, 60, 60, 64, 63]
    expect badge(player, id) == "Needs replacements" and need_you(player) == "1"

    desk = player.open_tab("/tunes/{id}")
    expect desk.texts(css(".missing .number")) == ["9"]
    desk.type("Bell for note 2", "60")
    desk.click("Save for now")
    revise_to(ann, id, details(melody))
    expect look_at(ann, id).arrangement.struck() == [60, 60, 62, 64, 67, 60, 60, 64]
    expect badge(ann, id) == "Changes asked for" and need_you(player) == "1"
  })
}

test "if a family edits just as the player answers, the request ends only if the answer is saved" {
  play(() => {
    simulate(only: [], () => {
      (player, ann, id) = set_up_asked()
      answer = Server.arranging.propose(seen_by(player, id), Map.of([1, 5], it => (it, Pitch(64))))
      change = Edit.of(details(melody), details(melody, title: "Our Song"))
      saved = tasks.map_index(2, i => {
        reply = if i == 0 {
          player.post_call(answer)
        } else {
          ann.post_call(Server.commissions.revise(id, change))
        }

        reply.status() == 200
      })

      expect saved[1]
      expect look_at(ann, id).stage == if saved[0] { :ready } else { :changes_asked }
    })
  })
}

// ## Any run of steps

type Event =
  | asks
  | approves
  | retitles
  | adds_missing_note
  | retypes_melody
  | player_writes
  | player_sends
  | player_saves_for_now
  | gains_bell
  | loses_bell
  | moves_octave
  | family_made_player

type Events = List<Event> where it.size <= 8

// Does nothing if the screen wouldn't offer that step.
fn Event.happen(self, player: TestClient, ann: TestClient, id: Str) {
  shown = player.send(Server.tunes.one(id))
  arranged = shown.tune.arrangement
  missing = List
    .filled_by(arranged.melody.notes.size, i => i)
    .filter(i => arranged.is_missing(i, shown.bells))
  bell: Pitch = if shown.bells.has(60) { 60 } else { 72 }
  match self {
    :asks => ask_for_changes(ann, id, "Higher, please")
    :approves => if shown.tune.stage is not :needs_replacements { approve(ann, id) }
    :retitles => revise_to(ann, id, details(shown.tune.details.notation, title: "Our Song"))
    :adds_missing_note => revise_to(ann, id, details("{melody} Eb4"))
    :retypes_melody => revise_to(ann, id, details(melody))
    :player_writes => send_message(player, id, "I'll see to it.")
    :player_sends | :player_saves_for_now => if not shown.tune.has_better_fit {
      if self is :player_sends {
        send_replacements(player, id, missing.map(it => (it, bell)))
      } else if not missing.is_empty() {
        send_replacements(player, id, missing[1..].map(it => (it, bell)))
      }
    }
    :gains_bell => set_bells(player, "C4 C#4 D4 E4 F4 G4")
    :loses_bell => set_bells(player, "C4 D4 E4")
    :moves_octave => set_bells(player, "C5 D5 E5 F5 G5")
    :family_made_player => give_role(player, "ann", :player)
  }
}

test "a tune needs the player from a request until its answer, and no longer" (events: Events) {
  set_time_limit(120s)
  play(() => {
    (player, ann, id) = set_up_asked()
    var is_waiting = true
    for event in events {
      event.happen(player, ann, id)
      shown = player.send(Server.tunes.one(id))
      has_every_bell =
        shown.tune.arrangement.struck().all(it => shown.bells.any(bell => bell == it))
      if event is :asks { is_waiting = true }
      if event is :player_sends or (event is :approves and has_every_bell) { is_waiting = false }

      stage = player.send(Server.tunes.list())[0].stage
      expect stage == look_at(ann, id).stage
      expect (stage is :needs_replacements) == not has_every_bell
      expect (stage is :changes_asked) == (is_waiting and has_every_bell)
    }
  })
}
