// What's heard, and when.
import test_tabs { BrowserTab, wait }
import server/scenarios
import ../share/pitch
import ../site/src/sound { Speaker }
import ./arranging { send_replacements }
import ./commissions { commission }
import ./main { play }
import ./rhythm { set_up, short_and_long }

with scenarios, Speaker = Listener {}

shared type Listener { heard: List<(Int, Moment)> = [] }

Listener is Speaker {
  fn ring(edit self, struck: Int) { @heard.push((struck, Clock.now())) }
}

// Presses a button, and returns each note that's heard with its time in seconds, as in "C4 0.60".
fn listen(tab: BrowserTab, button: Str) -> List<Text> {
  Speaker.heard.clear()
  pressed = Clock.now()
  tab.click(button)

  // In one long wait, the listener's clock would run up to a tenth of a second ahead of the page's.
  for _ in 0..900 { wait(10ms) }
  Speaker.heard.map(it => "{pitch.name(it.0)} {(it.1 - pressed).float_seconds().to_fixed(2)}")
}

test "each bell is struck when its note was typed to begin" with test_tabs {
  play(() => {
    (player, ann) = set_up()
    id = commission(ann, short_and_long)
    expect listen(ann.open_tab("/tunes/{id}"), "Hear the bells") == ["C4 0.60", "G4 0.75"]
    send_replacements(player, id, [(2, 62)])
    tab = ann.open_tab("/tunes/{id}")
    expect listen(tab, "Hear the bells") == ["C4 0.60", "G4 0.75", "D4 1.20"]
    expect listen(tab, "Hear the original") == ["C4 0.60", "G4 0.75", "C♯4 1.20"]

    // The preview follows the form's tempo, and a shift moves no note in time.
    tab.click("Edit")
    tab.type("Melody", "R/3 D5/3 E/3 R A -/2 F#")
    tab.type("Tempo", "40")
    expect listen(tab, "Hear the bells") == ["C4 0.50", "D4 1.00", "G4 3.00", "E4 5.25"]
  })
}
