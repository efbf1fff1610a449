// What becomes of a family's request for changes.
import test_tabs { css }
import server/scenarios { TestClient, checkpoint, wait }
import ./arranging { melody, set_up_ready }
import ./commissions { details, look_at, revise_to, seen_by }
import ./main { play }
import ./tower { set_bells }

with scenarios

// The player has sent D4 for note 2 and C4 for note 6, and Ann has asked for changes.
fn set_up_asked() -> (TestClient, TestClient, Text) {
  (player, ann, id) = set_up_ready()
  ann.send(Server.commissions.ask_for_changes(seen_by(ann, id), "Another bell on note 2, please"))
  wait(30s)  // for the mail about the proposal
  (player, ann, id)
}

fn badge(client: TestClient, id: Str) -> Text {
  client.open_tab("/tunes/{id}").texts(css("header .badge")).join(", ")
}

fn need_you(player: TestClient) -> Text { copy player.open_tab("/").texts(css("dd"))[0] }

test "a request outlasts a new title, until the player sends the tune back" with test_tabs {
  play(() => {
    (player, ann, id) = set_up_asked()
    since = checkpoint()
    revise_to(ann, id, details(melody, title: "Our Song"))
    expect badge(ann, id) == "Changes asked for" and badge(player, id) == "Changes asked for"
    expect need_you(player) == "1"

    player.open_tab("/tunes/{id}").click("Send it back as it is")
    wait(30s)
    expect badge(ann, id) == "Ready for you to approve" and need_you(player) == "0"
    expect since.outgoing_calls("MAIL ann@example.com").size == 1
  })
}

test "a request outlasts a new bell, and doesn't come back once it's approved" with test_tabs {
  play(() => {
    (player, ann, id) = set_up_asked()
    since = checkpoint()
    set_bells(player, "C4 C#4 D4 E4 F4 G4")
    wait(30s)
    arranged = look_at(ann, id).arrangement
    expect arranged.shift == 0 and arranged.replacements.is_empty()
    expect badge(ann, id) == "Changes asked for"
    expect since.outgoing_calls("MAIL ann@example.com").is_empty()

    ann.open_tab("/tunes/{id}").click("Approve")
    expect badge(ann, id) == "Approved"
    revise_to(ann, id, details(melody, title: "Our Song"))
    expect badge(ann, id) == "Ready for you to approve" and need_you(player) == "0"
  })
}

test "a request outlasts a note that has no bell, and Save for now" with test_tabs {
  play(() => {
    (player, ann, id) = set_up_asked()
    revise_to(ann, id, details("{melody} Eb4"))
    expect look_at(ann, id).arrangement.struck() == [60, 62, 62, 64, 67, 60, 60, 64, 63]
    expect badge(player, id) == "Needs replacements" and need_you(player) == "1"

    desk = player.open_tab("/tunes/{id}")
    expect desk.texts(css(".missing .number")) == ["9"]
    desk.type("Bell for note 2", "60")
    desk.click("Save for now")
    revise_to(ann, id, details(melody))
    expect look_at(ann, id).arrangement.struck() == [60, 60, 62, 64, 67, 60, 60, 64]
    expect badge(ann, id) == "Changes asked for" and need_you(player) == "1"
  })
}
