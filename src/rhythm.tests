// Lengths, rests, bars and tempo, from the form to the sheet and the sound.
import test_tabs { css }
import server/scenarios { TestClient }
import ./account { joined, signed_in }
import ./commissions { commission, look_at }
import ./main { play }
import ./tower { set_bells }
import ./tunes

with scenarios

// Returns the player and Ann.
fn set_up() -> (TestClient, TestClient) {
  player = signed_in("admin")
  set_bells(player, "C4 D4 E4 F4 G4")
  (player, joined("ann"))
}

const short_and_long = "R C4/4 G4/4 R/2 C#4 - - -"

test "a short missing note counts as much as a long one, and a rest has no number" with test_tabs {
  play(() => {
    (_, ann) = set_up()
    id = commission(ann, short_and_long)
    expect look_at(ann, id).arrangement.shift == 0 and look_at(ann, id).stage is :needs_replacements
    tab = ann.open_tab("/tunes/{id}")
    expect tab.texts(css(".changes td")) == ["3", "C♯4", "C♯4", "Not chosen yet"]
    expect tab.texts(css(".sheet li"))
      == ["Rest 1 beat", "1 C4 ¼ beat", "2 G4 ¼ beat", "Rest ½ beat", "3 C♯4 missing 4 beats"]
  })
}

test "a mistake in the rhythm is refused by the preview and the server alike" with test_tabs {
  play(() => {
    ann = joined("ann")
    tab = ann.open_tab("/commission")
    (too_long, too_many) = ("C4" + " -".repeat(15) + " -/4", "C4" + " R".repeat(301))
    for typed in ["C4/5", "C4/4.", "C4..", "R R", "-/2 C4", too_long, too_many] {
      tab.paste("Melody", typed)
      expect commission(ann, typed) fails e and tab.texts(css(".alert")) == [e.message]
      tab.type("Melody", "")
    }

    expect ann.send(Server.tunes.list()).is_empty()
  })
}
