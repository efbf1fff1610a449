import test_tabs { css, open_tab, wait }
import server/scenarios { anonymous }
import ./commissions
import ./main { play }
import ./testing/accounts { invited_family, sign_in_by_form, signed_in }
import ./testing/samples { details, melody }
import ./testing/screens { drawn }
import ./testing/set_ups { set_up_ready }
import ./testing/steps { approve, commission, send_replacements, set_bells }

with scenarios

test "a new family has no tunes, and signing out clears every tab" with test_tabs {
  play(() => {
    (_, tab) = (invited_family("ann"), open_tab("/"))
    sign_in_by_form(tab, "ann", "a-password")
    expect tab.is_visible("No tunes yet")
    open_tab("/").click("Sign out")
    expect tab.is_visible("Sign in") and not tab.is_visible("No tunes yet")
    expect anonymous().send(Server.tunes.list()) fails e and e.kind is :signed_out
  })
}

test "the chart shows both melodies, lined up or at their true pitch" with test_tabs {
  play(() => {
    set_bells(signed_in("admin"), "C4 D4 E4 G4")
    ann = invited_family("ann")
    tab = ann.open_tab("/tunes/{commission(ann, "B3 - C#4 D4 Eb4 - - - F#4 -")}")
    expect tab.texts(css(".summary"))
      == ["Every note moves up 1 semitone. Of its 5 notes, 1 has no bell."]
    expect tab.texts(css(".missing .number")) == ["3"] and tab.count(css(".note.kept")) == 4
    expect tab.count(css(".lane")) == 8 and tab.count(css(".lane.no-bell")) == 4
    expect drawn(tab, 1) == ("C4", "C4") and drawn(tab, 5) == ("G4", "G4")
    expect tab.attribute(css(".note:nth-of-type(4) .column"), "x") == "40%"
    expect tab.attribute(css(".note:nth-of-type(4) .column"), "width") == "40%"

    tab.click("At true pitch")
    expect drawn(tab, 1) == ("B3", "C4") and drawn(tab, 5) == ("F♯4", "G4")
  })
}

test "a family deletes its tune, which another family can't open" with test_tabs {
  play(() => {
    ann = invited_family("ann")
    address = "/tunes/{commission(ann, "C4")}"
    expect invited_family("bo")
      .open_tab(address)
      .is_visible("We can't find that tune. It may have been deleted.")
    expect not signed_in("admin").open_tab(address).is_visible("Delete")

    tab = ann.open_tab(address)
    tab.click("Delete")
    tab.click("Delete it")
    expect tab.address() == "/" and ann.send(Server.tunes.list()).is_empty()
  })
}

test "the chart follows the notes as they're played, until the end or a second press"
    with test_tabs {
  play(() => {
    ann = invited_family("ann")
    id = ann.send(Server.commissions.add(Details { ..details("C4 - D E"), tempo: 60 }))
    tab = ann.open_tab("/tunes/{id}")
    sounding = css(".sounding .number")
    tab.click("Hear the original")
    wait(1500ms)
    expect tab.texts(sounding) == ["1"]
    wait(1s)
    expect tab.texts(sounding) == ["2"]

    tab.click("Hear the bells")
    expect tab.texts(sounding) == ["1"]
    wait(4500ms)
    expect tab.count(sounding) == 0
    for _ in 0..2 { tab.click("Hear the bells") }
    expect tab.count(sounding) == 0
  })
}

test "the player's list has every family's tunes, with those that need work first" with test_tabs {
  play(() => {
    (player, ann, bo) = (signed_in("admin"), invited_family("ann"), invited_family("bo"))
    desk = player.open_tab("/")
    expect desk.is_visible("List the bells") and desk.texts(css("dd")) == ["0", "0", "0"]

    set_bells(player, "C4 D4 E4 F4 G4")
    approve(ann, commission(ann, "D4 E4 F#4 A4", title: "Agreed", day: "2027-04-01"))
    for day in ["2027-05-02", "2027-05-01"] {
      _ = commission(bo, "C5 D5 E5 G5", title: "Easy", day)
    }

    send_replacements(player, commission(bo, melody, title: "Hard", day: "2027-09-01"), [(1, 62)])

    desk.reload()
    expect not desk.is_visible("List the bells") and desk.texts(css("dd")) == ["1", "2", "1"]
    expect desk.texts(css("tbody td")).chunks(7).map(row => row.join(" | ")) == [
      "Hard | bo | Sep 1, 2027 | 0:05 | none | 2 | Needs replacements",
      "Agreed | ann | Apr 1, 2027 | 0:03 | down 2 semitones | 0 | Approved",
      "Easy | bo | May 1, 2027 | 0:03 | down an octave | 0 | With the family",
      "Easy | bo | May 2, 2027 | 0:03 | down an octave | 0 | With the family",
    ]
    desk.click("Hard")
    expect desk.title() == "Hard"
  })
}

test "the page lists the bells to strike, and what each nearby shift would miss" with test_tabs {
  play(() => {
    (player, ann) = (signed_in("admin"), invited_family("ann"))
    set_bells(player, "C4 D4 E4 G4")
    id = commission(ann, "B3 - C#4 D4 Eb4 - - F#4")
    tab = ann.open_tab("/tunes/{id}")
    expect tab.texts(css(".sheet .missing small")) == ["3", "missing", "1 beat"]
    expect tab.texts(css(".shifts .chosen span")) == ["1", "", "+1"]
    expect tab.texts(css(".shifts .shift"))[10..16] == ["-2", "-1", "0", "+1", "+2", "+3"]
    expect tab.texts(css(".shifts .count"))[10..16] == ["3", "3", "4", "1", "4", "3"]
    expect tab.attribute(css(".chosen .bar"), "style")?.contains("16px") == true

    send_replacements(player, id, [(2, 62)])
    tab.reload()
    expect tab.texts(css(".sheet span")) == ["C4", "D4", "D4", "E4", "G4"]
    expect tab.texts(css(".sheet .length")) == ["2 beats", "1 beat", "1 beat", "3 beats", "1 beat"]
    expect tab.texts(css(".changes td")) == ["3", "D4", "E♭4", "D4, down 1 semitone"]

    far = ann.open_tab("/tunes/{commission(ann, "C7 D7 E7 G7")}")
    expect far.texts(css(".shifts .chosen span")) == ["0", "", "-36"]
  })
}

test "the longest and widest melody is drawn in full, and fits a phone" with test_tabs {
  set_time_limit(120s)
  play(() => {
    (player, ann) = (signed_in("admin"), invited_family("ann"))
    set_bells(player, "C4 D4")
    id = commission(ann, "C0 B8 - ".repeat(150), title: "W".repeat(80), day: "9999-12-31")
    tab = player.open_tab("/tunes/{id}")
    tab.resize(390, 800)
    expect tab.count(css(".note")) == 300 and tab.count(css(".note.missing")) == 150
    for address in ["/tunes/{id}", "/", "/bells"] {
      tab.visit(address)
      expect not tab.overflows_horizontally(css("html"))
    }
  })
}

test "nothing that a family or a player presses makes the page panic" with test_tabs {
  set_time_limit(120s)
  play(() => {
    (player, ann, id) = set_up_ready()
    tab = [ann, player][each(0, 1)].open_tab(["/tunes/{id}", "/commission", "/bells"][each(0..3)])
    tab.run_random_steps(40)
  })
}
