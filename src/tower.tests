import test_tabs { css }
import server/scenarios { TestClient, anonymous }
import ../share/fitting
import ./account { joined, signed_in }
import ./main { play }
import ./people { invited }

with scenarios

pub fn set_bells(player: TestClient, names: Str) {
  change = Edit.of(player.send(Server.tower.bells()), fitting.tower(names))
  _ = player.send(Server.tower.save_bells(change))
}

test "a player lists the bells, and a family sees them" with test_tabs {
  play(() => {
    family = joined("ann").open_tab("/bells")
    expect family.is_visible("The player hasn't listed the bells yet.")

    tab = invited("pia", :player).0.open_tab("/bells")
    tab.click("Two octaves, 23 bells")
    for key in ["F♯5", "B♭3", "C6"] { tab.click(key) }
    expect tab.is_visible("Not saved yet")
    tab.click("Save the bells")
    expect not tab.is_visible("Not saved yet")

    family.reload()
    expect family.texts(css("dd")) == ["22", "B♭3 to B5", "4", "B3, C♯4, E♭4, and F♯5"]
    expect family.count(css(".key.bell")) == 22
    expect family.is_disabled("F♯5") and family.is_enabled("F♯4")
    expect not family.is_visible("Save the bells")
  })
}

test "a player fills and clears whole octaves, and undoes that" with test_tabs {
  play(() => {
    admin = signed_in("admin")
    set_bells(admin, "C4 D4")
    tab = admin.open_tab("/bells")
    tab.click("Show every octave, from C0 to B8")
    for button in ["Fill octave 8", "Fill octave 4", "Clear octave 4"] { tab.click(button) }
    expect tab.texts(css("dd")) == ["12", "C8 to B8", "0"]
    tab.click("Undo changes")
    expect tab.texts(css("dd")) == ["2", "C4 to D4", "1", "C♯4"]
  })
}

test "only a player can change the bells, and not over a list that they haven't seen" {
  play(() => {
    admin = signed_in("admin")
    first_list = Server.tower.save_bells(Edit.of(Set(), fitting.tower("C4")))
    expect joined("ann").send(first_list) fails e and e.kind is :forbidden
    expect anonymous().send(Server.tower.bells()) fails e and e.kind is :signed_out

    set_bells(admin, "D4 E4")
    expect admin.send(first_list) fails e and e.code == "changed_elsewhere"
    expect admin.send(Server.tower.bells()) == fitting.tower("D4 E4")
  })
}

test "two players edit the bells at once, and the second is asked which to keep" with test_tabs {
  play(() => {
    admin = signed_in("admin")
    (first, second) = (admin.open_tab("/bells"), invited("pia", :player).0.open_tab("/bells"))
    first.click("C4")
    second.click("D4")
    first.click("Save the bells")
    second.click("Save the bells")
    expect admin.send(Server.tower.bells()) == fitting.tower("C4")
    second.click("Keep mine")
    second.click("Save the bells")
    expect admin.send(Server.tower.bells()) == fitting.tower("D4")
  })
}
