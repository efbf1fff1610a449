// "Take back the last", on the keyboard of a tune's form.
import test_tabs { BrowserTab }
import server/scenarios
import ./main { play }
import ./testing/accounts { invited_family }
import ./testing/steps { commission, look_at }

with scenarios

fn open_keyboard() -> BrowserTab {
  tab = invited_family("ann").open_tab("/commission")
  tab.click("Pick it out on a keyboard")
  tab
}

fn take_back(tab: BrowserTab) -> Text {
  tab.click("Take back the last")
  tab.value("Melody")
}

test "one press takes back just the last note, rest, dash or bar line" with test_tabs {
  play(() => {
    tab = open_keyboard()
    for (typed, left) in [
      ("C4,D4,E4,F4,G4", "C4,D4,E4,F4"),
      ("C4\u{a0}D4\u{a0}E4\u{a0}F4\u{a0}G4", "C4\u{a0}D4\u{a0}E4\u{a0}F4"),
      ("C4 D4|E4", "C4 D4|"),
      ("C4 D4|", "C4 D4"),
      ("C4 D4 E4---", "C4 D4 E4--"),
      ("C4 D4—", "C4 D4-"),
      ("C4 D4-/2", "C4 D4"),
      ("C4 D4/2.", "C4"),
      ("C4, D4, ", "C4"),
      ("C4,R/2", "C4"),
      ("C4,H9", "C4"),
      (" | ,\t\n\u{a0}", ""),
      ("C4", ""),
      ("", ""),
    ] {
      tab.type("Melody", typed)
      expect take_back(tab) == left
    }
  })
}

test "a melody that's too long to save can be shortened too" with test_tabs {
  play(() => {
    tab = open_keyboard()
    too_long = "C4{" ".repeat(6_000)}D4"
    tab.paste("Melody", "{too_long} E4")
    expect take_back(tab) == too_long
    expect take_back(tab) == "C4"
  })
}

test "the keyboard adds nothing that would make a melody too long to save" with test_tabs {
  play(() => {
    tab = open_keyboard()
    nearly_full = "C4{" ".repeat(5_993)}D4"
    tab.paste("Melody", nearly_full)
    for key in ["F♯4", "E4", "Add a bar line"] { tab.click(key) }
    expect tab.value("Melody") == "{nearly_full} E4"
  })
}

test "what's left of a melody is kept on the device, and saved as it was typed" with test_tabs {
  play(() => {
    ann = invited_family("ann")
    id = commission(ann, " C4,D4|E4")
    tab = ann.open_tab("/tunes/{id}/edit")
    tab.click("Pick it out on a keyboard")
    expect take_back(tab) == " C4,D4|"
    tab.reload()
    tab.click("Save")
    expect look_at(ann, id).details.notation == " C4,D4|"
  })
}

// ## Any melody

// `left` is what remains of it after one press, and `may_touch` says whether a note can follow it
// with no gap.
table Written  | text: Str | left: Str | may_touch: Bool {
  note         | "C4"      | ""        | false
  sharp        | "f♯/2."   | ""        | false
  flat         | "B♭3."    | ""        | false
  rest         | "r/3"     | ""        | false
  unreadable   | "H9é/"    | ""        | false
  bar_line     | "|"       | ""        | true
  dash         | "-"       | ""        | true
  short_dash   | "-/4"     | ""        | false
  en_dash      | "–"       | ""        | true
  dotted_dash  | "–."      | ""        | false
  long_dash    | "—"       | "-"       | true
  long_and_end | "—/2"     | "-"       | false
}

table Gap  | text: Str {
  touching | ""
  space    | " "
  comma    | ","
  no_break | "\u{a0}"
  several  | " ,\t\n\u{a0}"
}

type Signs = List<(Gap, Written)> where it.size <= 6

test "each press leaves a melody as it was typed up to the sign before" (
  signs: Signs,
  last_gap: Gap,
) with test_tabs {
  set_time_limit(120s)
  var typed = "", may_touch = true, earlier = List<Text>()
  for (gap, sign) in signs {
    earlier.push(typed)
    stands_apart = may_touch or sign is not :note | :sharp | :flat | :rest | :unreadable
    typed.add(if gap is :touching and not stands_apart { " " } else { gap.text })
    if sign.left != "" { earlier.push(typed + sign.left) }
    typed.add(sign.text)
    may_touch = sign.may_touch
  }

  play(() => {
    tab = open_keyboard()
    tab.paste("Melody", typed + last_gap.text)
    for left in earlier.reversed() { expect take_back(tab) == left }
    expect take_back(tab) == ""
  })
}
