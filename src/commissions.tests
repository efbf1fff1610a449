import test_tabs { css }
import server/scenarios { kill, start, wait }
import ./main { play }
import ./tunes
import ./testing/accounts { invited_family, signed_in }
import ./testing/samples { details }
import ./testing/steps { commission, look_at, revise_to, seen_by, set_bells }

with scenarios

test "a melody is fitted to the bells when it's commissioned, and again when it's edited" {
  play(() => {
    set_bells(signed_in("admin"), "C4 D4 E4 G4")
    ann = invited_family("ann")
    id = commission(ann, "D4 E4 F#4 A4")
    expect look_at(ann, id).arrangement.shift == -2 and look_at(ann, id).stage is :ready

    revise_to(ann, id, details("B3 C#4 D4 Eb4 F#4"))
    expect look_at(ann, id).arrangement.struck() == [60, 62, 63, 64, 67]
    expect look_at(ann, id).stage is :needs_replacements
  })
}

test "a family sees only its own tunes, and a player sees all but can't edit them" {
  play(() => {
    (admin, ann, bo) = (signed_in("admin"), invited_family("ann"), invited_family("bo"))
    id = commission(ann, "C4", title: "Ann's", day: "2027-07-01")
    _ = commission(bo, "C4", title: "Bo's", day: "2027-04-01")
    expect bo.send(Server.tunes.list()).map(it => copy it.title) == ["Bo's"]
    expect admin.send(Server.tunes.list()).map(it => copy it.family) == ["bo", "ann"]

    editing = Server.commissions.revise(id, Edit.of(look_at(ann, id).details, details("D4")))
    deleting = Server.commissions.delete(seen_by(ann, id))
    expect look_at(bo, id) fails e and e.kind is :not_found
    expect bo.send(editing) fails e and e.kind is :not_found
    expect bo.send(deleting) fails e and e.kind is :not_found
    expect admin.send(editing) fails e and e.kind is :forbidden
    expect admin.send(deleting) fails e and e.kind is :forbidden
    expect commission(admin, "C4") fails e and e.message == "Only a family can commission a tune."
  })
}

test "a day is refused once it's over everywhere, but an old tune keeps its own" {
  play(() => {
    ann = invited_family("ann")
    id = commission(ann, "C4", day: "2027-02-28")
    wait(3h)
    expect commission(ann, "C4", day: "2027-02-28") fails e
      and e.message == "That day has already passed."
    revise_to(ann, id, details("D4", day: "2027-02-28"))
    expect revise_to(ann, id, details("D4", day: "2027-02-27")) fails e
      and e.message == "That day has already passed."
  })
}

test "a melody that can't be read is refused, and so is a twenty-first tune" {
  play(() => {
    ann = invited_family("ann")
    expect commission(ann, "C4 H4") fails e and e.message.starts_with("“H4” isn't a note.")
    for _ in 0..20 { _ = commission(ann, "C4") }
    expect commission(ann, "C4") fails e and e.message.contains("up to 20 tunes")
    _ = commission(invited_family("bo"), "C4")
  })
}

test "a tune isn't edited or deleted from a screen that's out of date" {
  play(() => {
    ann = invited_family("ann")
    id = commission(ann, "C4")
    seen = seen_by(ann, id)
    revise_to(ann, id, details("D4"))
    expect ann.send(Server.commissions.revise(id, Edit.of(details("C4"), details("E4")))) fails e
      and e.code == "changed_elsewhere"
    expect ann.send(Server.commissions.delete(seen)) fails e and e.code == "changed_elsewhere"
    ann.send(Server.commissions.delete(seen_by(ann, id)))
    expect ann.send(Server.tunes.list()).is_empty()
  })
}

test "a tune is added once, even if it's sent again after the server is killed" {
  play(() => {
    same_call = invited_family("ann").with_header("idempotency-key", "k1")
    id = commission(same_call, "C4")
    kill()
    start([])
    expect commission(same_call, "C4") == id
    expect signed_in("ann").send(Server.tunes.list()).size == 1
  })
}

// ## Through the page

test "a family sees the fit as it types, commissions the tune and edits it" with test_tabs {
  play(() => {
    set_bells(signed_in("admin"), "C4 D4 E4 G4")
    tab = invited_family("ann").open_tab("/")
    tab.click("Commission a tune")
    tab.type("Title", "Moon River")
    tab.type("Occasion", "Our wedding")
    tab.type("Day to play it", "2027-06-12")
    tab.type("Melody", "D4 E F# A")
    fit = "Every note moves down 2 semitones. The tower has a bell for every note."
    expect tab.texts(css(".summary")) == [fit]
    tab.click("Send it to the player")
    expect tab.texts(css(".summary")) == [fit]
    expect tab.is_visible("ann · Our wedding · Saturday, June 12, 2027")

    tab.click("Edit")
    tab.type("Melody", "C4 C# D Eb E G")
    tab.click("Save")
    tab.click("Tunes")
    expect tab.texts(css(".tunes h2, .tunes p, .tunes .badge"))
      == ["Moon River", "Our wedding · Jun 12, 2027", "With the player"]
  })
}

test "a mistake is explained, and what was typed stays" with test_tabs {
  play(() => {
    tab = invited_family("ann").open_tab("/commission")
    tab.type("Title", "Ours")
    tab.type("Day to play it", "2026-06-12")
    tab.type("Melody", "C4 H4")
    expect tab.has_text(css(".alert"), "“H4” isn't a note.")
    tab.click("Send it to the player")
    expect tab.texts(css(".field-error")) == ["That day has already passed."]
    tab.type("Day to play it", "2027-06-12")
    tab.click("Send it to the player")
    expect tab.has_text(css(".field-error"), "“H4” isn't a note.")
      and tab.value("Melody") == "C4 H4"
  })
}

test "a melody can be picked out on the keyboard, or start from a well-known one" with test_tabs {
  play(() => {
    tab = invited_family("ann").open_tab("/commission")
    tab.click("Pick it out on a keyboard")
    for button in ["C4", "Hold for a beat", "F♯5", "G3", "Take back the last"] { tab.click(button) }
    expect tab.value("Melody") == "C4 - F♯5"

    tab.type("Melody", "")
    tab.click("Ode to Joy")
    expect tab.value("Title") == "Ode to Joy" and tab.count(css(".note")) == 30
  })
}

test "a tune is commissioned once, whatever the network does" with test_tabs {
  play(() => {
    ann = invited_family("ann")
    tab = ann.open_tab("/commission")
    tab.click("Canon in D")
    tab.type("Day to play it", "2027-06-12")
    tab.set_network(each(:lost_request(1), :lost_reply(1), :repeat(5s)))
    tab.click("Send it to the player")
    wait(45s)
    expect ann.send(Server.tunes.list()).size == 1 and tab.address().starts_with("/tunes/")
  })
}

test "a family's card outlines its melody, with the high notes at the top" with test_tabs {
  play(() => {
    ann = invited_family("ann")
    _ = commission(ann, "C4 G#4 D4")
    tab = ann.open_tab("/")
    heights = [1, 2, 3].map(n => tab.attribute(css(".tunes circle:nth-of-type({n})"), "cy") else "")
    expect heights == ["56", "8", "44"]
  })
}
