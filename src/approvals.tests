// The number of each approval, by which a player can tell that a printout is out of date.
import test_tabs { BrowserTab, css }
import server/scenarios { kill, start }
import ./arranging { approve }
import ./commissions { commission, details, revise_to, seen_by }
import ./history
import ./main { play }
import ./rhythm { set_up }
import ./tower { set_bells }
import ./tunes

with scenarios

const today = "2027-03-01"

pub fn approval_on(sheet: BrowserTab) -> Text { sheet.texts(css(".approval")).join(", ") }

test "a sheet says which approval it's from, and the player's list marks a later one"
    with test_tabs {
  play(() => {
    (player, ann) = set_up()
    id = commission(ann, "C4 D4 E4", day: today)
    sheet = player.open_tab("/tunes/{id}")
    badges = css("main .badge")
    expect approval_on(sheet) == "Not approved"

    for _ in 0..2 { approve(ann, id) }
    sheet.reload()
    expect approval_on(sheet) == "Approval no. 1"
    expect player.open_tab("/").texts(badges) == ["Approved"]
    sheet.set_printing(true)
    expect sheet.is_visible("Approval no. 1") and not sheet.is_visible("Print")

    revise_to(ann, id, details("G4 F4 E4", day: today))
    sheet.reload()
    expect sheet.is_visible("Not approved") and approval_on(sheet) == "Not approved"

    approve(ann, id)
    for bells in ["C4 D4 E4 F4 G4", "C4 D4 E4 F4 G4 A4"] {
      set_bells(player, bells)
      sheet.reload()
      expect approval_on(sheet) == "Approval no. 2"
      expect player.open_tab("/").texts(badges) == ["Approved", "Approved again (no. 2)"]
    }

    player.send(Server.arranging.mark_played(seen_by(player, id)))
    expect approval_on(ann.open_tab("/tunes/{id}")) == "Approval no. 2"
    expect player.open_tab("/").texts(badges) == ["Played"]
  })
}

test "approvals count after the conversation has stopped showing them, and only for their tune"
    with test_tabs {
  set_time_limit(120s)
  play(() => {
    (player, ann) = set_up()
    (twice, once) = (commission(ann, "C4 D4 E4"), commission(ann, "C4 D4 E4"))
    for id in [twice, once] { approve(ann, id) }
    revise_to(ann, twice, details("C4 D4 E4", title: "Another"))
    approve(ann, twice)
    for _ in 0..200 { ann.send(Server.history.write(twice, "Hello")) }

    kill()
    start([])
    expect approval_on(player.open_tab("/tunes/{twice}")) == "Approval no. 2"
    expect approval_on(player.open_tab("/tunes/{once}")) == "Approval no. 1"
  })
}
