// What's heard, and when.
import test_tabs { BrowserTab, css, wait }
import server/scenarios
import ../share/pitch
import ../site/src/sound { Speaker }
import ./commissions
import ./main { play }
import ./testing/samples { barred, bridal, short_and_long }
import ./testing/screens { rhythm_on }
import ./testing/set_ups { set_up_limited_tower, set_up_tower }
import ./testing/steps { commission, look_at, send_replacements, set_limit }

with scenarios, Speaker = Listener {}

shared type Listener { heard: List<(Int, Moment)> = [] }

Listener is Speaker {
  fn ring(edit self, struck: Int, at: Moment) { @heard.push((struck, at)) }
}

// Presses a button, and returns each note that's heard with its time in seconds, as in "C4 0.60".
fn listen(tab: BrowserTab, button: Str) -> List<Text> {
  Speaker.heard.clear()
  pressed = Clock.now()
  tab.click(button)
  wait(20s)
  Speaker.heard.map(it => "{pitch.name(it.0)} {(it.1 - pressed).float_seconds().to_fixed(2)}")
}

test "each bell is struck when its note was typed to begin" with test_tabs {
  play(() => {
    (player, ann) = set_up_tower()
    id = commission(ann, short_and_long)
    expect listen(ann.open_tab("/tunes/{id}"), "Hear the bells") == ["C4 0.60", "G4 0.75"]
    send_replacements(player, id, [(2, 62)])
    tab = ann.open_tab("/tunes/{id}")
    expect listen(tab, "Hear the bells") == ["C4 0.60", "G4 0.75", "D4 1.20"]
    expect listen(tab, "Hear the original") == ["C4 0.60", "G4 0.75", "C♯4 1.20"]

    // The preview follows the form's tempo, and a shift moves no note in time.
    tab.click("Edit")
    tab.type("Melody", "R/3 D5/3 E/3 R A -/2 F#")
    tab.type("Tempo", "40")
    expect listen(tab, "Hear the bells") == ["C4 0.50", "D4 1.00", "G4 3.00", "E4 5.25"]
  })
}

test "both melodies are heard at the saved tempo" with test_tabs {
  play(() => {
    (_, ann) = set_up_tower()
    chorus = barred("C4 F/2. F/4 | F - | C G/2. E/4 | F -", 2, tempo: 60)
    tab = ann.open_tab("/tunes/{ann.send(Server.commissions.add(chorus))}")
    expect tab.has_text(css(".rhythm"), "Length 0:08") and not tab.is_visible("Speed")
    for button in ["Hear the original", "Hear the bells"] {
      expect listen(tab, button)
        == ["C4 0.00", "F4 1.00", "F4 1.75", "F4 2.00", "C4 4.00", "G4 5.00", "E4 5.75", "F4 6.00"]
    }
  })
}

test "both melodies are heard at the slowed tempo, in the preview too" with test_tabs {
  play(() => {
    (player, ann) = set_up_limited_tower()
    tab = ann.open_tab("/tunes/{ann.send(Server.commissions.add(bridal))}")
    for button in ["Hear the original", "Hear the bells"] {
      expect listen(tab, button) == ["C4 0.00", "F4 1.20", "F4 2.10", "F4 2.40"]
    }

    // A screen that's already open follows the limit.
    set_limit(player, 1_440)
    wait(5s)
    expect listen(tab, "Hear the bells") == ["C4 0.00", "F4 0.60", "F4 1.05", "F4 1.20"]

    set_limit(player, 120)
    tab.click("Edit")
    expect listen(tab, "Hear the original") == ["C4 0.00", "F4 2.00", "F4 3.50", "F4 4.00"]
  })
}

test "slowing stretches rests as it does notes, and changes no shift or replacement"
    with test_tabs {
  play(() => {
    (player, ann) = set_up_limited_tower()
    id = commission(ann, short_and_long)
    tab = ann.open_tab("/tunes/{id}")
    expect look_at(ann, id).arrangement.shift == 0
    expect tab.texts(css(".changes td")) == ["3", "C♯4", "C♯4", "Not chosen yet"]

    send_replacements(player, id, [(2, 62)])
    tab.reload()
    expect listen(tab, "Hear the bells") == ["C4 1.20", "G4 1.50", "D4 2.40"]
    expect rhythm_on(tab).ends_with("Length 0:08")

    slowed = look_at(ann, id).arrangement
    set_limit(player, none)
    expect look_at(ann, id).arrangement == slowed
  })
}
