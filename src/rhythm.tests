// Lengths, rests, bars and tempo, from the form to the sheet and the sound.
import test_tabs { BrowserTab, becomes_true, css }
import server/scenarios { TestClient }
import ./commissions
import ./main { play }
import ./tune { Details }
import ./tunes
import ./testing/accounts { invited_family }
import ./testing/samples { barred, details, short_and_long }
import ./testing/set_ups { set_up_tower }
import ./testing/steps {
  approve, ask_for_changes, commission, look_at, revise_to, seen_by, send_replacements,
}

with scenarios

test "a short missing note counts as much as a long one, and a rest has no number" with test_tabs {
  play(() => {
    (_, ann) = set_up_tower()
    id = commission(ann, short_and_long)
    expect look_at(ann, id).arrangement.shift == 0 and look_at(ann, id).stage is :needs_replacements
    tab = ann.open_tab("/tunes/{id}")
    expect tab.texts(css(".changes td")) == ["3", "C♯4", "C♯4", "Not chosen yet"]
    expect tab.texts(css(".sheet li"))
      == ["Rest 1 beat", "1 C4 ¼ beat", "2 G4 ¼ beat", "Rest ½ beat", "3 C♯4 missing 4 beats"]
  })
}

test "a mistake in the rhythm is refused by the preview and the server alike" with test_tabs {
  play(() => {
    ann = invited_family("ann")
    tab = ann.open_tab("/commission")
    (too_long, too_many) = ("C4" + " -".repeat(15) + " -/4", "C4" + " R".repeat(301))
    for typed in ["C4/5", "C4/4.", "C4..", "R R", "-/2 C4", too_long, too_many] {
      tab.paste("Melody", typed)
      expect commission(ann, typed) fails e and tab.texts(css(".alert")) == [e.message]
      tab.type("Melody", "")
    }

    expect ann.send(Server.tunes.list()).is_empty()
  })
}

// Sends a number that Details can't hold, and returns what the server says.
fn raw_refusal(family: TestClient, field: Str, number: Str) -> Text {
  fields = `"title":"Ours","day":"2027-06-12","notation":"C4"`
  reply = family.post("/_calls/commissions/add", "\{\"details\":\{{fields},\"{field}\":{number}}}")
  expect reply.status() == 400
  reply.text_at("message")
}

// ## Tempo

test "a new tempo is an edit, and the old one can't be approved" with test_tabs {
  play(() => {
    (player, ann) = set_up_tower()
    id = commission(ann, short_and_long)
    send_replacements(player, id, [(2, 62)])
    before_approving = seen_by(ann, id)
    approve(ann, id)
    approved = seen_by(ann, id)

    tab = ann.open_tab("/tunes/{id}/edit")
    tab.type("Tempo", "80")
    tab.click("Save")
    expect tab.texts(css("header .badge")) == ["Ready for you to approve"]
    expect tab.texts(css(".changes td:last-child")) == ["D4, up 1 semitone"]
    for stale in [before_approving, approved] {
      expect ann.send(Server.commissions.approve(stale)) fails e and e.code == "changed_elsewhere"
    }

    tab.click("Approve")
    expect player.open_tab("/tunes/{id}").texts(css(".rhythm"))
      == List.filled(2, "Tempo 80 beats a minute · Length 0:05")
  })
}

test "the tempo starts at 100, and is a whole number from 30 to 360" with test_tabs {
  play(() => {
    ann = invited_family("ann")
    tab = ann.open_tab("/commission")
    expect tab.value("Tempo") == "100"
    tab.type("Title", "Ours")
    tab.type("Day to play it", "2027-06-12")
    tab.type("Melody", "C4")
    refusal = "Enter a tempo from 30 to 360, as a whole number of beats a minute."
    for tempo in ["29", "361"] {
      tab.type("Tempo", tempo)
      expect tab.texts(css(".alert")) == [refusal]
      tab.click("Send it to the player")
      expect tab.texts(css(".field-error")) == [refusal]
      expect raw_refusal(ann, "tempo", tempo) == refusal
    }

    tab.type("Tempo", "80.5")
    expect tab.texts(css(".alert")) == [refusal]
    tab.click("Send it to the player")
    expect tab.texts(css(".field-error")) == ["Enter a whole number."]

    expect ann.send(Server.tunes.list()).is_empty()
    (tempo, seconds) = each(("30", 2), ("360", 1))
    tab.type("Tempo", tempo)
    tab.click("Send it to the player")
    expect ann.send(Server.tunes.list()).map(it => it.seconds) == [seconds]
  })
}

test "the player's list sorts by length" with test_tabs {
  play(() => {
    (player, ann) = set_up_tower()
    for beats in [65, 600, 9] {
      typed = "C/2 R/2 -/2 -/2 ".repeat(beats / 2) + "C ".repeat(beats % 2)
      _ = ann.send(Server.commissions.add(Details { ..details(typed), tempo: 60 }))
    }

    desk = player.open_tab("/")
    desk.click("Length")
    expect desk.texts(css("tbody td:nth-child(4)")) == ["0:09", "1:05", "10:00"]
    desk.click("Length")
    expect desk.texts(css("tbody td:nth-child(4)")) == ["10:00", "1:05", "0:09"]
  })
}

// ## Bars

test "the preview and the server name the first wrong bar, and nothing is saved" with test_tabs {
  play(() => {
    ann = invited_family("ann")
    (typed, refusal) = ("C4 | D E F G | C D E/2 F | G", "Bar 3 has 3½ beats, but should have 4.")
    expect ann.send(Server.commissions.add(barred(typed, 4))) fails e and e.message == refusal
    expect ann.send(Server.tunes.list()).is_empty()

    id = commission(ann, typed)
    tab = ann.open_tab("/tunes/{id}/edit")
    expect tab.value("Beats in a bar") == "" and tab.count(css(".note")) == 10
    tab.type("Beats in a bar", "4")
    expect tab.texts(css(".alert")) == [refusal]
    tab.click("Save")
    expect tab.texts(css(".field-error")) == [refusal] and look_at(ann, id).version.revision == 1

    tab.type("Melody", "| C4 || D E F G | C |")
    tab.click("Save")
    expect look_at(ann, id).arrangement.melody.bars().size == 3
    expect tab.texts(css(".rhythm"))
      == List.filled(2, "Tempo 100 beats a minute · 4 beats in a bar · Length 0:04")

    tab.click("Edit")
    tab.type("Beats in a bar", "")
    tab.click("Save")
    expect look_at(ann, id).arrangement.melody.bars().is_empty()
  })
}

test "a bar has from 2 to 12 beats" with test_tabs {
  play(() => {
    ann = invited_family("ann")
    tab = ann.open_tab("/commission")
    tab.type("Title", "Ours")
    tab.type("Day to play it", "2027-06-12")
    tab.type("Melody", "C4")
    refusal = "Enter from 2 to 12 beats in a bar, as a whole number, or leave it blank."
    for beats in ["1", "13"] {
      tab.type("Beats in a bar", beats)
      expect tab.texts(css(".alert")) == [refusal]
      tab.click("Send it to the player")
      expect tab.texts(css(".field-error")) == [refusal]
      expect raw_refusal(ann, "beats_in_bar", beats) == refusal
    }

    expect ann.send(Server.tunes.list()).is_empty()
    tab.type("Beats in a bar", each("2", "12"))
    tab.click("Send it to the player")
    expect ann.send(Server.tunes.list()).size == 1
  })
}

test "a change of rhythm alone does just what a new title does" {
  play(() => {
    (player, ann) = set_up_tower()
    id = commission(ann, short_and_long)
    send_replacements(player, id, [(2, 62)])
    for edited in [
      details(short_and_long, title: "Another"),
      details("R C4/2 G4/4 R/2 C#4 - - -"),
      details("C4/4 R R G4/4 C#4 - - - R"),
      barred(short_and_long, 6),
      Details { ..details(short_and_long), tempo: 101 },
    ] {
      approve(ann, id)
      revise_to(ann, id, edited)
      expect look_at(ann, id).stage is :ready
      expect look_at(ann, id).arrangement.struck() == [60, 67, 62]

      ask_for_changes(ann, id, "Higher, please")
      revise_to(ann, id, details(short_and_long))
      expect look_at(ann, id).stage is :changes_asked
      expect look_at(ann, id).arrangement.struck() == [60, 67, 62]
    }
  })
}

// ## The sheet

const waltz = "R/2 G4/2 | E/3 D/3 C/3 R - | D. E/2 F | -/2 r/2 G"

test "the sheet has numbered bars, and strikes a held note once" with test_tabs {
  play(() => {
    (_, ann) = set_up_tower()
    tab = ann.open_tab("/tunes/{ann.send(Server.commissions.add(barred(waltz, 3)))}")
    expect tab.has_text(css(".rhythm"), "3 beats in a bar · Length 0:06")
    expect tab.texts(css(".sheet h3")) == ["Bar 1", "Bar 2", "Bar 3", "Bar 4"]
    expect [1, 2, 3, 4].map(n => tab.texts(css(".sheet .bar:nth-child({n}) li"))) == [
      ["Rest ½ beat", "1 G4 ½ beat"],
      ["2 E4 ⅓ beat", "3 D4 ⅓ beat", "4 C4 ⅓ beat", "Rest 2 beats"],
      ["5 D4 1½ beats", "6 E4 ½ beat", "7 F4 1 beat, 1½ in all"],
      ["Hold F4 ½ beat", "Rest ½ beat", "8 G4 1 beat"],
    ]

    tab.visit("/tunes/{commission(ann, waltz)}")
    expect tab.count(css(".sheet ol")) == 1 and tab.count(css(".sheet h3, .sheet .held")) == 0
    expect tab.texts(css(".sheet li"))[8..] == ["7 F4 1½ beats", "Rest ½ beat", "8 G4 1 beat"]
  })
}

test "a note or a rest can last through several bars" with test_tabs {
  play(() => {
    (_, ann) = set_up_tower()
    id = ann.send(Server.commissions.add(barred("C4 | - - | - R | - -/2", 2)))
    expect ann.open_tab("/tunes/{id}").texts(css(".sheet li")) == [
      "1 C4 1 beat, 4 in all",
      "Hold C4 2 beats",
      "Hold C4 1 beat",
      "Rest 1 beat",
      "Rest 1½ beats",
    ]
  })
}

test "a replacement outlasts new bars, and is listed in the bar where it's struck" with test_tabs {
  play(() => {
    (player, ann) = set_up_tower()
    id = ann.send(Server.commissions.add(Details { ..details(short_and_long), tempo: 80 }))
    send_replacements(player, id, [(2, 62)])
    approve(ann, id)
    tab = ann.open_tab("/tunes/{id}")
    expect tab.texts(css(".changes th")) == ["Note", "As typed", "Would need", "Replaced by"]

    revise_to(ann, id, barred("C4 G4 | C#4 R", 2, tempo: 80))
    expect becomes_true(15s, () => tab.is_visible("Ready for you to approve"))
    expect tab.texts(css(".changes th")) == ["Note", "Bar", "As typed", "Would need", "Replaced by"]
    expect tab.texts(css(".changes td")) == ["3", "2", "C♯4", "C♯4", "D4, up 1 semitone"]
    expect tab.has_text(css(".rhythm"), "Length 0:03")

    revise_to(ann, id, barred("R | R - | C4/2 G4/2 C#4 | - -", 2))
    tab.reload()
    expect tab.texts(css(".changes td"))[..2] == ["3", "3"]
  })
}

// ## The chart

test "the chart draws lengths in proportion, rests as gaps, and bar lines" with test_tabs {
  play(() => {
    (_, ann) = set_up_tower()
    id = ann.send(Server.commissions.add(barred("R/2 C4/2 | D/4 E/2. R F | - G. R/2 | R - -", 3)))
    tab = ann.open_tab("/tunes/{id}")
    columns = [1, 2, 3, 4, 5].map(n => css(".note:nth-of-type({n}) .column"))
    expect columns.map(it => tab.attribute(it, "x") else "") == ["5%", "10%", "12.5%", "30%", "50%"]
    expect columns.map(it => tab.attribute(it, "width") else "")
      == ["5%", "2.5%", "7.5%", "20%", "15%"]
    expect tab.count(css(".bar-line")) == 3
    expect [1, 2, 3].map(n => tab.attribute(css(".bar-line:nth-of-type({n})"), "x1") else "")
      == ["10%", "40%", "70%"]
  })
}

test "a note that's held over the end of a line is numbered once, and goes on in the next"
    with test_tabs {
  play(() => {
    (_, ann) = set_up_tower()
    id = ann.send(Server.commissions.add(barred("C4/4 G4/2. R C#4 - | - R - -", 4)))
    tab = ann.open_tab("/tunes/{id}")
    tab.resize(390, 800)
    expect tab.count(css(".line")) == 2 and tab.count(css(".note")) == 3
    expect tab.texts(css(".chart .number")) == ["3"]
    held = css(".line:nth-child(2) .held.missing .column")
    expect (tab.attribute(held, "x"), tab.attribute(held, "width")) == ("0%", "20%")
  })
}

// Nothing that's drawn is outside the window, or on top of another of its kind.
fn expect_clear(tab: BrowserTab, selector: Str, window_width: Int) {
  boxes = tab.bounding_boxes(css(selector))
  for i, box in boxes {
    expect box.x >= 0.0 and box.x + box.width <= F64(window_width)
    expect not boxes[..i].any(other => other.overlaps(box))
  }
}

test "300 short notes and 300 rests are clear on a phone and on paper" with test_tabs {
  set_time_limit(120s)
  play(() => {
    (_, ann) = set_up_tower()

    // The second has no rests, and most of its notes need their numbers on the chart.
    (unit, length) = each(("C4/4 R/4 E/4 R/4 ", "1:30"), ("C4/4 C5/4 C4/4 C3/4 ", "0:45"))
    times = if unit.has('R') { 150 } else { 75 }
    typed = "{unit.repeat(4)}| ".repeat(times / 4) + unit.repeat(times % 4)
    tab = ann.open_tab("/tunes/{ann.send(Server.commissions.add(barred(typed, 4)))}")
    expect tab.has_text(css(".rhythm"), "Length {length}") and tab.count(css(".note")) == 300
    expect tab.count(css(".sheet h3")) == times.ceil_div(4)

    for (window, is_printing) in [(390, false), (390, true), (1280, true), (680, true)] {
      tab.set_printing(is_printing)
      tab.resize(window, 800)
      expect not tab.overflows_horizontally(css("html, .chart, .sheet, .sheet li"))
      for marks in [".note .original", ".axis text, .chart .number", ".sheet li, .sheet h3"] {
        expect_clear(tab, marks, window)
      }

      if window == 390 {
        expect tab.bounding_boxes(css(".note .struck")).all(box => box.width >= 11.0)
      }
    }
  })
}

test "the table of changes fits a phone with its column of bars" with test_tabs {
  play(() => {
    (player, ann) = set_up_tower()
    id = ann.send(Server.commissions.add(barred("C4 G4 | C#4 R", 2)))
    send_replacements(player, id, [(2, 67)])
    for reader in [player, ann] {
      tab = reader.open_tab("/tunes/{id}")
      tab.resize(390, 800)
      expect not tab.overflows_horizontally(css("html, .changes, .changes *:has(table)"))
      expect_clear(tab, ".changes th, .changes td", 390)
    }
  })
}

// ## The form

test "the keyboard gives its notes, rests and dashes the chosen length" with test_tabs {
  play(() => {
    tab = invited_family("ann").open_tab("/commission")
    tab.click("Pick it out on a keyboard")
    for button in [
      "Add a rest", "¾ beat", "F♯4", "¼ beat", "Hold for ¼ beat", "⅓ beat", "Add a rest", "½ beat",
      "G3", "1½ beats", "C5", "Add a rest", "Take back the last", "1 beat", "D4",
    ] {
      tab.click(button)
    }

    expect tab.value("Melody") == "R F♯4/2. -/4 R/3 G3/2 C5. D4" and tab.count(css(".note")) == 4
  })
}

test "the keyboard adds a bar line, whichever length is chosen, and takes it back" with test_tabs {
  play(() => {
    tab = invited_family("ann").open_tab("/commission")
    tab.click("Pick it out on a keyboard")
    length = each("1 beat", "¼ beat", "1½ beats")
    for button in ["C4", "D4", length, "Add a bar line", "1 beat", "E4"] { tab.click(button) }
    expect tab.value("Melody") == "C4 D4 | E4"
    for _ in 0..2 { tab.click("Take back the last") }
    expect tab.value("Melody") == "C4 D4"
  })
}

test "a well-known tune comes with its bars and its tempo" with test_tabs {
  play(() => {
    ann = invited_family("ann")
    tab = ann.open_tab("/commission")
    tab.type("Beats in a bar", each("", "3", "x"))
    tab.click("Bridal Chorus")
    expect (tab.value("Beats in a bar"), tab.value("Tempo")) == ("2", "72")
    tab.type("Day to play it", "2027-06-12")
    tab.click("Send it to the player")
    expect tab.texts(css(".comparison .rhythm"))
      == ["Tempo 72 beats a minute · 2 beats in a bar · Length 0:14"]
    expect tab.count(css(".sheet h3")) == 8
  })
}
