// What becomes of the work that someone has done on the page, and hasn't sent yet.
import test_tabs { css }
import server/scenarios { TestClient, wait }
import ./arranging { approve, melody, set_up_ready }
import ./commissions { details, look_at, revise_to, seen_by }
import ./main { play }
import ./people { id_of }
import ./tunes { drawn }

with scenarios

// Ann's tune is ready and its day has come, and she has been made a player, so her screen has every
// button. Its second note is replaced by a D, where the nearest bell would be a C.
fn set_up_family_as_player() -> (TestClient, TestClient, Text) {
  (admin, ann, id) = set_up_ready()
  revise_to(ann, id, details(melody, day: "2027-03-01"))
  admin.send(Server.people.set_role(id_of(admin, "ann"), :player))
  (admin, ann, id)
}

// ## A chart that shows unsent choices

test "a tune isn't approved or marked as played while its chart shows unsent choices"
    with test_tabs {
  play(() => {
    (_, ann, id) = set_up_family_as_player()
    decision = each("Approve", "Mark as played")
    if decision == "Mark as played" { approve(ann, id) }
    tab = ann.open_tab("/tunes/{id}")
    tab.click("Use the nearest bells")
    expect drawn(tab, 2) == ("C♯4", "C4") and tab.is_disabled(decision)
    tab.click("Undo changes")
    expect drawn(tab, 2) == ("C♯4", "D4") and tab.is_enabled(decision)
  })
}

test "a tune is drawn as it was played, whatever a player had been trying out" with test_tabs {
  play(() => {
    (admin, ann, id) = set_up_family_as_player()
    approve(ann, id)
    tab = ann.open_tab("/tunes/{id}")
    tab.click("Use the nearest bells")
    admin.send(Server.arranging.mark_played(seen_by(admin, id)))
    wait(5s)
    expect tab.texts(css("header .badge")) == ["Played"] and drawn(tab, 2) == ("C♯4", "D4")
  })
}
