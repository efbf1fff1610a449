// How a player and a family get a tune approved, and what can come between them.
import tasks
import test_tabs { css }
import server/scenarios { kill, start, wait }
import ../share/pitch { Pitch }
import ./commissions
import ./main { play }
import ./tune
import ./testing/accounts { give_role, invited_family }
import ./testing/samples { details, melody }
import ./testing/set_ups { set_up_approved, set_up_ready, set_up_tune }
import ./testing/steps {
  approve, ask_for_changes, commission, look_at, revise_to, seen_by, send_replacements, set_bells,
}

with scenarios

test "a tune can't be approved until every missing note has been replaced" {
  play(() => {
    (player, ann, id) = set_up_tune()
    refusal = "This can't be approved while it uses a bell that the tower doesn't have."
    expect approve(ann, id) fails e and e.message == refusal
    send_replacements(player, id, [(1, 62)])
    expect approve(ann, id) fails e and e.message == refusal
    send_replacements(player, id, [(1, 62), (5, 60)])
    approve(ann, id)

    kill()
    start([])
    expect look_at(player, id).stage is :approved
    expect look_at(player, id).arrangement.struck() == [60, 62, 62, 64, 67, 60, 60, 64]
  })
}

test "only a missing note is replaced, and only by a bell that the tower has" {
  play(() => {
    (player, _, id) = set_up_tune()
    for position in [0, -1, 8] {
      expect send_replacements(player, id, [(position, 62)]) fails e
        and e.message == "Only a note that has no bell can be replaced."
    }

    expect send_replacements(player, id, [(1, 63)]) fails e
      and e.message == "The tower doesn't have one of those bells."
  })
}

test "only a player proposes, and only the tune's family decides" {
  play(() => {
    (player, ann, id) = set_up_ready()
    expect send_replacements(ann, id, [(1, 60), (5, 60)]) fails e and e.kind is :forbidden
    bo = invited_family("bo")
    for call in [
      Server.commissions.approve(seen_by(ann, id)),
      Server.commissions.ask_for_changes(seen_by(ann, id), "Higher, please"),
    ] {
      expect player.send(call) fails e and e.kind is :forbidden
      expect bo.send(call) fails e and e.kind is :not_found
    }
  })
}

test "a family that's made a player keeps its say over its tunes, but can't commission another" {
  play(() => {
    (admin, ann, id) = set_up_tune()
    others = commission(invited_family("bo"), "C4")
    give_role(admin, "ann", :player)

    send_replacements(ann, id, [(1, 62), (5, 60)])
    revise_to(ann, id, details(melody, title: "Another"))
    approve(ann, id)
    expect look_at(admin, id).stage is :approved
    expect approve(ann, others) fails e and e.kind is :forbidden
    expect commission(ann, "C4") fails e and e.kind is :forbidden
  })
}

test "any edit cancels the approval, and putting it back doesn't restore that" {
  play(() => {
    (_, ann, id) = set_up_approved()
    edited = each(
      details(melody, title: "Another"),
      details(melody, day: "2027-06-13"),
      details("{melody} -"),
      tune.Details { ..details(melody), wishes: "Slowly" },
      tune.Details { ..details(melody), occasion: "A jubilee" },
    )
    revise_to(ann, id, edited)
    expect look_at(ann, id).stage is :ready
    revise_to(ann, id, details(melody))
    expect look_at(ann, id).stage is :ready
  })
}

test "new replacements cancel the approval, but a save that changes nothing doesn't" {
  play(() => {
    (player, ann, id) = set_up_approved()
    revise_to(ann, id, details(melody))
    send_replacements(player, id, [(5, 60), (1, 62)])
    expect look_at(ann, id).stage is :approved
    send_replacements(player, id, [(1, 62), (5, 62)])
    expect look_at(ann, id).stage is :ready
  })
}

test "asking for changes takes back an approval, and a late Approve can't undo that" {
  play(() => {
    (player, ann, id) = set_up_ready()
    late_approval = Server.commissions.approve(seen_by(ann, id))
    approve(ann, id)
    ask_for_changes(ann, id, "Higher, please")
    expect look_at(ann, id).stage is :changes_asked
    send_replacements(player, id, [(1, 62), (5, 60)])
    expect ann.send(late_approval) fails e and e.code == "changed_elsewhere"
    expect look_at(ann, id).stage is :ready
  })
}

test "replacements aren't saved onto a melody that has changed since the player saw it" {
  play(() => {
    (player, ann, id) = set_up_tune()
    proposal = Server.arranging.propose(seen_by(player, id), Map.of([1], it => (it, Pitch(62))))
    revise_to(ann, id, details("C4 Eb4 D4 E4 G4 F4 C4 E4 G4"))
    expect player.send(proposal) fails e and e.code == "changed_elsewhere"
  })
}

test "if a family approves just as the player proposes again, only one of them succeeds" {
  play(() => {
    simulate(only: [], () => {
      (player, ann, id) = set_up_ready()
      seen = seen_by(ann, id)
      racing = [
        (copy ann, Server.commissions.approve(seen)),
        (copy player, Server.arranging.propose(seen, Map.of([1, 5], it => (it, Pitch(64))))),
      ]
      won = tasks.map_index(2, i => racing[i].0.post_call(racing[i].1).status() == 200)
      after = look_at(ann, id)
      expect won[0] != won[1]
      expect (after.stage, after.arrangement.struck_at(1))
        == if won[0] { (:approved, 62) } else { (:ready, 64) }
    })
  })
}

// ## Through the page

test "a family approves, edits, and is asked to approve again" with test_tabs {
  play(() => {
    (player, ann, id) = set_up_tune()
    home = ann.open_tab("/tunes/{id}")
    expect not home.is_visible("Approve")
    send_replacements(player, id, [(1, 62), (5, 60)])
    expect not player.open_tab("/tunes/{id}").is_visible("Approve")
    expect player.open_tab("/tunes/{id}/edit")
      .is_visible("Only its family can change or delete a tune.")

    home.reload()
    home.click("Approve")
    expect home.texts(css("header .badge")) == ["Approved"]
    home.click("Edit")
    expect home.texts(css(".replaced .number")) == ["2", "6"]
    expect home.has_text(css(".alert"), "you'll need to approve it again")
    home.type("Wishes for the player", "Slowly, please")
    home.click("Save")
    expect home.texts(css("header .badge")) == ["Ready for you to approve"]
    expect home.is_visible("Slowly, please")
  })
}

test "Approve is stopped once if the replacements changed while the family looked away"
    with test_tabs {
  play(() => {
    (player, ann, id) = set_up_ready()
    home = ann.open_tab("/tunes/{id}")
    home.hide()
    send_replacements(player, id, [(1, 67), (5, 67)])
    home.show()
    home.click("Approve")
    expect home.has_text(css("body"), "has changed since") and look_at(ann, id).stage is :ready
    home.click("Approve")
    expect look_at(ann, id).stage is :approved
  })
}

test "a tune is marked as played from its day on, and then nothing changes it" with test_tabs {
  play(() => {
    (player, ann, id) = set_up_ready()
    revise_to(ann, id, details(melody, day: "2027-03-02"))
    approve(ann, id)
    marking = Server.arranging.mark_played(seen_by(player, id))
    expect player.send(marking) fails e and e.message.contains("not before its day")
    expect not player.open_tab("/tunes/{id}").is_visible("Mark as played")

    wait(1h)
    expect ann.send(marking) fails e and e.kind is :forbidden
    desk = player.open_tab("/tunes/{id}")
    desk.click("Mark as played")
    desk.click("Yes, it's been played")

    refusal = "This tune has been played, so it can't be changed."
    expect revise_to(ann, id, details("C4")) fails e and e.message == refusal
    expect send_replacements(player, id, []) fails e and e.message == refusal
    set_bells(player, "C6")
    expect look_at(ann, id).stage is :played and look_at(ann, id).arrangement.shift == 0

    // It's still drawn as it was played, though those bells have gone.
    desk.reload()
    expect desk.count(css(".note.missing")) == 0 and desk.count(css(".note.replaced")) == 2
  })
}
