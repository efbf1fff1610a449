import tasks
import test_tabs { css }
import server/scenarios { anonymous, wait }
import ../share/fitting
import ../share/pitch { Pitch }
import ./arranging
import ./commissions
import ./main { play }
import ./tunes
import ./testing/accounts { invited, invited_family, signed_in }
import ./testing/samples { today, two_missing }
import ./testing/screens { approval_on }
import ./testing/set_ups { set_up_approved, set_up_ready, set_up_tower, set_up_two_days }
import ./testing/steps {
  approve, ask_for_changes, commission, look_at, seen_by, send_replacements, set_bells,
}

with scenarios

test "a player lists the bells, and a family sees them" with test_tabs {
  play(() => {
    family = invited_family("ann").open_tab("/bells")
    expect family.is_visible("The player hasn't listed the bells yet.")

    tab = invited("pia", :player).0.open_tab("/bells")
    tab.click("Two octaves, 23 bells")
    for key in ["F♯5", "B♭3", "C6"] { tab.click(key) }
    expect tab.is_visible("Not saved yet")
    tab.click("Save the bells")
    expect not tab.is_visible("Not saved yet")

    family.reload()
    expect family.texts(css("dd")) == ["22", "B♭3 to B5", "4", "B3, C♯4, E♭4, and F♯5"]
    expect family.count(css(".key.bell")) == 22
    expect family.is_disabled("F♯5") and family.is_enabled("F♯4")
    expect not family.is_visible("Save the bells")
  })
}

test "a player fills and clears whole octaves, and undoes that" with test_tabs {
  play(() => {
    admin = signed_in("admin")
    set_bells(admin, "C4 D4")
    tab = admin.open_tab("/bells")
    tab.click("Show every octave, from C0 to B8")
    for button in ["Fill octave 8", "Fill octave 4", "Clear octave 4"] { tab.click(button) }
    expect tab.texts(css("dd")) == ["12", "C8 to B8", "0"]
    tab.click("Undo changes")
    expect tab.texts(css("dd")) == ["2", "C4 to D4", "1", "C♯4"]
  })
}

test "only a player can change the bells, and not over a list that they haven't seen" {
  play(() => {
    admin = signed_in("admin")
    first_list = Server.tower.save_bells(Edit.of(Set(), fitting.tower("C4")))
    expect invited_family("ann").send(first_list) fails e and e.kind is :forbidden
    expect anonymous().send(Server.tower.bells()) fails e and e.kind is :signed_out

    set_bells(admin, "D4 E4")
    expect admin.send(first_list) fails e and e.code == "changed_elsewhere"
    expect admin.send(Server.tower.bells()) == fitting.tower("D4 E4")
  })
}

test "two players edit the bells at once, and the second is asked which to keep" with test_tabs {
  play(() => {
    admin = signed_in("admin")
    (first, second) = (admin.open_tab("/bells"), invited("pia", :player).0.open_tab("/bells"))
    first.click("C4")
    second.click("D4")
    first.click("Save the bells")
    second.click("Save the bells")
    expect admin.send(Server.tower.bells()) == fitting.tower("C4")
    second.click("Keep mine")
    second.click("Save the bells")
    expect admin.send(Server.tower.bells()) == fitting.tower("D4")
  })
}

// ## What a change to the bells does to the tunes

test "tunes that aren't approved are fitted again" {
  play(() => {
    (player, ann, id) = set_up_ready()
    set_bells(player, "C5 C#5 D5 E5 G5")
    tune = look_at(ann, id)
    expect tune.arrangement.shift == 12 and tune.arrangement.replacements.is_empty()
    expect tune.stage is :ready
  })
}

test "a replacement goes with its bell, and doesn't come back with it" {
  play(() => {
    (player, ann) = set_up_tower()
    id = commission(ann, two_missing)
    send_replacements(player, id, [(1, 62), (5, 67)])
    set_bells(player, "C4 E4 F4 G4")
    set_bells(player, "C4 D4 E4 F4 G4")
    tune = look_at(ann, id)
    expect tune.arrangement.shift == 0 and tune.stage is :needs_replacements
    expect tune.arrangement.replacements == Map.of([5], it => (it, Pitch(67)))
  })
}

test "the player is warned before taking a bell that an approved tune needs" with test_tabs {
  play(() => {
    (player, ann, id) = set_up_approved()
    unharmed = commission(ann, "C4 D4", title: "Short")
    approve(ann, unharmed)
    tab = player.open_tab("/bells")
    tab.click("F4")
    expect tab.count(css(".alert")) == 0
    tab.click("G4")
    expect tab.texts(css(".alert"))
      == ["Saving will cancel the approval of “Our song”, since a bell would be missing."]

    tab.click("Save the bells")
    expect look_at(ann, id).stage is :needs_replacements
    expect look_at(ann, unharmed).stage is :approved

    set_bells(player, "C4 D4 E4 F4 G4")
    expect look_at(ann, id).stage is :ready and look_at(ann, id).arrangement.replacements.size == 2
  })
}

test "the warning links to a tune whose day has come, to mark it as played first" with test_tabs {
  play(() => {
    (player, ann, ours, later) = set_up_two_days()
    wait(96h)
    tab = player.open_tab("/bells")
    tab.click("F4")
    about_later = "Saving will cancel the approval of “Later”, since a bell would be missing."
    expect tab.texts(css(".alert p, .alert a")) == [
      "Saving will cancel the approval of these tunes, whose day has come. If they were played, mark them as played first, since that can't be done once the approval is canceled.",
      "Ours",
      about_later,
    ]

    address = tab.attribute(css(".alert a"), "href") else ""
    expect address == "/tunes/{ours}"
    tab.click("Undo changes")
    expect tab.count(css(".alert")) == 0
    tab.visit(address)
    tab.click("Mark as played")
    tab.click("Yes, it's been played")

    tab.click("Bells")
    tab.click("F4")
    expect tab.texts(css(".alert")) == [about_later]
    tab.click("Save the bells")
    shown = ann.send(Server.tunes.one(ours))
    expect shown.tune.stage is :played and shown.bells.has(65)
    expect shown.tune.arrangement.struck() == [60, 62, 64, 65, 67]
    expect look_at(ann, later).stage is :needs_replacements
  })
}

test "the warning's link asks before it leaves the unsaved bells" with test_tabs {
  play(() => {
    (player, ann, ours, later) = set_up_two_days()
    ann.send(Server.commissions.delete(seen_by(ann, later)))
    wait(96h)
    tab = player.open_tab("/bells")
    tab.set_allowed(:dialogs, true)
    tab.click("F4")
    expect tab.count(css(".alert p")) == 1
    tab.click("Ours")
    expect tab.browser_messages().size == 1 and tab.address() == "/tunes/{ours}"
    expect tab.is_enabled("Mark as played")
  })
}

// A scene starts just after 09:00 UTC on 1 March, and 2 March begins in Kiribati at 10:00.
test "a tune at risk is named apart once its day has begun anywhere" {
  play(() => {
    (player, ann, _, _) = set_up_two_days()
    approve(ann, commission(ann, "C4 D4", title: "Unharmed", day: today))
    _ = commission(ann, "C4 D4 E4 F4", title: "Not approved", day: today)
    (waited, has_come) = each((55m, false), (1h, true))
    wait(waited)
    at_risk = player.send(Server.tower.approvals_at_risk(fitting.tower("C4 D4 E4 G4")))
    expect at_risk.map(it => (copy it.title, it.can_be_marked_played))
      == [("Ours", has_come), ("Later", false)]
  })
}

test "a new bell leaves an approved tune alone, until the player fits it again" with test_tabs {
  play(() => {
    (player, ann, id) = set_up_approved()
    fitting_again = Server.arranging.fit_again(seen_by(player, id))
    expect player.send(fitting_again) fails e
      and e.message == "There's no better fit for this tune."

    set_bells(player, "C4 C#4 D4 E4 F4 G4")
    expect look_at(ann, id).stage is :approved and look_at(ann, id).arrangement.struck_at(1) == 62
    expect send_replacements(player, id, []) fails e and e.message.contains("fit it again first")
    expect ann.send(fitting_again) fails e and e.kind is :forbidden
    expect not ann.open_tab("/tunes/{id}").is_visible("Fit it again")

    desk = player.open_tab("/tunes/{id}")
    expect desk.count(css("select")) == 0
    desk.click("Fit it again")
    desk.click("Yes, fit it")
    expect look_at(ann, id).stage is :ready and look_at(ann, id).arrangement.struck_at(1) == 61
  })
}

test "fitting a tune again keeps the replacements that stand, and takes a new approval"
    with test_tabs {
  play(() => {
    (player, ann) = set_up_tower()
    id = commission(ann, two_missing)
    send_replacements(player, id, [(1, 62), (5, 67)])
    approve(ann, id)
    set_bells(player, "C4 D4 E4 F4 F#4 G4")
    desk = player.open_tab("/tunes/{id}")
    expect approval_on(desk) == "Approval no. 1"

    desk.click("Fit it again")
    desk.click("Yes, fit it")
    tune = look_at(ann, id)
    expect tune.stage is :ready and tune.arrangement.shift == 0
    expect tune.arrangement.replacements == Map.of([1], it => (it, Pitch(62)))
    expect approval_on(desk) == "Not approved"

    approve(ann, id)
    desk.reload()
    expect approval_on(desk) == "Approval no. 2"
  })
}

test "asking for changes fits a tune to the bells as they are now" {
  play(() => {
    (player, ann, id) = set_up_approved()
    set_bells(player, "C4 C#4 D4 E4 F4 G4")
    ask_for_changes(ann, id, "Use the new bell")
    expect look_at(ann, id).stage is :changes_asked
      and look_at(ann, id).arrangement.struck_at(1) == 61
  })
}

test "a request for changes stands, even if new bells change the tune" {
  play(() => {
    (player, ann, id) = set_up_ready()
    ask_for_changes(ann, id, "Higher, please")
    set_bells(player, "C4 D4 E4 G4")
    expect look_at(ann, id).stage is :changes_asked
    set_bells(player, "C5 C#5 D5 E5 G5")
    expect look_at(ann, id).stage is :changes_asked and look_at(ann, id).arrangement.shift == 12
  })
}

test "if a bell is taken away just as a family approves, the tune doesn't end up approved" {
  play(() => {
    simulate(only: [], () => {
      (player, ann, id) = set_up_ready()
      approving = Server.commissions.approve(seen_by(ann, id))
      _ = tasks.map_index(2, i => {
        if i == 0 { _ = ann.post_call(approving) } else { set_bells(player, "C4 D4 E4") }
      })

      expect look_at(ann, id).stage is :needs_replacements
    })
  })
}

test "the bells and the approvals change together, even if the server crashes" {
  play(() => {
    (player, ann, id) = set_up_approved()
    change = Edit.of(player.send(Server.tower.bells()), fitting.tower("C4 D4 E4"))
    _ = simulate(() => player.post_call(Server.tower.save_bells(change)))
    after = ann.send(Server.tunes.one(id))
    expect after.bells.has(67) == (after.tune.stage is :approved)
  })
}
