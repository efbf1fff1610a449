// Reading and using the parts of the page that several files test.
import test_tabs { BrowserTab, css }

// Reads a note's two marks off the chart, as the names on the rows that they're drawn in.
pub fn drawn(tab: BrowserTab, number: Int) -> (Text, Text) {
  note = ".note:nth-of-type({number})"
  (row_at(tab, css("{note} .original"), 11), row_at(tab, css("{note} .struck"), 8))
}

// `down_to_label` is how far the baseline of a row's name is below the top of the mark.
fn row_at(tab: BrowserTab, mark: Str, down_to_label: Int) -> Text {
  top = tab.attribute(mark, "y")?.to_int() else panic("the mark isn't drawn")
  tab.texts(css(".axis text[y='{top + down_to_label}']")).join("")
}

// What a tune's screen says, once its sheet is known to say the same.
pub fn rhythm_on(tab: BrowserTab) -> Text {
  [screen, sheet] = tab.texts(css(".rhythm")) else panic("the chart and the sheet each have one")
  expect sheet == screen
  screen
}

pub fn approval_on(sheet: BrowserTab) -> Text { sheet.texts(css(".approval")).join(", ") }

pub fn save_limit_on(desk: BrowserTab, limit: Str) {
  desk.type("Fastest ringing", limit)
  desk.click("Save the limit")
}
