// What becomes of the choices that a player makes while a save of their own is on its way.
import test_server { NetworkMode }
import test_tabs { BrowserTab, css }
import server/scenarios { TestClient, wait }
import ../share/pitch { Pitch }
import ./arranging { send_replacements }
import ./commissions { commission, look_at }
import ./main { play }
import ./people { invited }
import ./rhythm

with scenarios

// It lacks the C♯ of note 2, and the F♯ of note 6.
const two_missing = "C4 C#4 D4 E4 G4 F#4 C4 E4 F4 G4"

// Returns the player's tab, which has just sent D4 for note 2, with Ann and the id of her tune.
fn set_up_saving(network: NetworkMode) -> (BrowserTab, TestClient, Text) {
  (player, ann) = rhythm.set_up()
  id = commission(ann, two_missing)
  desk = player.open_tab("/tunes/{id}")
  desk.type("Bell for note 2", "62")
  desk.set_network(network)
  desk.click("Save for now")
  (desk, ann, id)
}

fn chosen_on(desk: BrowserTab) -> List<Text> { [2, 6].map(n => desk.value("Bell for note {n}")) }
fn notices_on(desk: BrowserTab) -> List<Text> { desk.texts(css(".toast")) }

test "a choice that's made before the reply to a save stays, and can then be sent" with test_tabs {
  play(() => {
    (desk, ann, id) =
      set_up_saving(each(NetworkMode.late_request(1s), :late_reply(1s), :lost_reply(1)))
    desk.type("Bell for note 6", "67")
    wait(4s)
    expect chosen_on(desk) == ["62", "67"]
    expect desk.is_visible("Not sent yet") and notices_on(desk).is_empty()
    expect ann.open_tab("/tunes/{id}").texts(css(".replaced .number")) == ["2"]

    desk.click("Send to the family")
    expect look_at(ann, id).stage is :ready and not desk.is_visible("Not sent yet")
    expect look_at(ann, id).arrangement.struck() == [60, 62, 62, 64, 67, 67, 60, 64, 65, 67]
  })
}

test "so does a change to the note that's being saved, or clearing it" with test_tabs {
  play(() => {
    desk = set_up_saving(each(NetworkMode.late_request(1s), :late_reply(1s))).0
    bell = each("64", "")
    desk.type("Bell for note 2", bell)
    wait(4s)
    expect chosen_on(desk) == [bell, ""]
    expect desk.is_visible("Not sent yet") and notices_on(desk).is_empty()

    desk.click("Undo changes")
    expect chosen_on(desk) == ["62", ""] and not desk.is_visible("Not sent yet")
  })
}

test "another player's proposal drops those choices, just before the save or just after it"
    with test_tabs {
  play(() => {
    pia = invited("pia", :player).0
    (network, bell) = each(
      (NetworkMode.late_request(1s), Pitch(64)),
      (NetworkMode.late_request(1s), Pitch(62)),
      (NetworkMode.late_reply(1s), Pitch(64)),
    )

    (desk, _, id) = set_up_saving(network)
    desk.type("Bell for note 6", "67")
    send_replacements(pia, id, [(1, bell)])
    wait(4s)
    expect chosen_on(desk) == ["{bell}", ""] and not desk.is_visible("Not sent yet")
    expect desk.has_text(css(".toast"), "please choose again")
  })
}
