// "Take back the last", on the keyboard of a tune's form.
import test_tabs { BrowserTab }
import server/scenarios
import ./account { joined }
import ./main { play }

with scenarios

fn open_keyboard() -> BrowserTab {
  tab = joined("ann").open_tab("/commission")
  tab.click("Pick it out on a keyboard")
  tab
}

fn take_back(tab: BrowserTab) -> Text {
  tab.click("Take back the last")
  tab.value("Melody")
}

test "one press takes back just the last note, rest, dash or bar line" with test_tabs {
  play(() => {
    tab = open_keyboard()
    for (typed, left) in [
      ("C4,D4,E4,F4,G4", "C4,D4,E4,F4"),
      ("C4\u{a0}D4\u{a0}E4\u{a0}F4\u{a0}G4", "C4\u{a0}D4\u{a0}E4\u{a0}F4"),
      ("C4 D4|E4", "C4 D4|"),
      ("C4 D4|", "C4 D4"),
      ("C4 D4 E4---", "C4 D4 E4--"),
      ("C4 D4—", "C4 D4-"),
      ("C4 D4-/2", "C4 D4"),
      ("C4 D4/2.", "C4"),
      ("C4, D4, ", "C4"),
      ("C4,R/2", "C4"),
      ("C4,H9", "C4"),
      ("C4", ""),
      ("", ""),
    ] {
      tab.type("Melody", typed)
      expect take_back(tab) == left
    }
  })
}

test "a melody that's too long to save can be shortened too" with test_tabs {
  play(() => {
    tab = open_keyboard()
    too_long = "C4{" ".repeat(6_000)}D4"
    tab.paste("Melody", "{too_long} E4")
    expect take_back(tab) == too_long
    expect take_back(tab) == "C4"
  })
}
