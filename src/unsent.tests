// What becomes of the work that someone has done on the page, and hasn't sent yet.
import test_tabs { BrowserTab, becomes_true, css, role }
import server/scenarios { TestClient, checkpoint, wait }
import ../share/pitch
import ./history
import ./main { play }
import ./people
import ./tunes
import ./testing/accounts { give_role, id_of, sign_in_by_form }
import ./testing/runs { attempt }
import ./testing/samples { details, melody, today }
import ./testing/screens { drawn }
import ./testing/set_ups { set_up_ready, set_up_tower }
import ./testing/steps {
  approve, commission, look_at, mark_as_played, revise_to, send_message, send_replacements,
  set_bells,
}

with scenarios

// Ann's tune is ready and its day has come, and she has been made a player, so her screen has every
// button. Its second note is replaced by a D, where the nearest bell would be a C.
fn set_up_family_as_player() -> (TestClient, TestClient, Text) {
  (admin, ann, id) = set_up_ready()
  revise_to(ann, id, details(melody, day: today))
  give_role(admin, "ann", :player)
  (admin, ann, id)
}

// ## A chart that shows unsent choices

test "a tune isn't approved or marked as played while its chart shows unsent choices"
    with test_tabs {
  play(() => {
    (_, ann, id) = set_up_family_as_player()
    decision = each("Approve", "Mark as played")
    if decision == "Mark as played" { approve(ann, id) }
    tab = ann.open_tab("/tunes/{id}")
    tab.click("Use the nearest bells")
    expect drawn(tab, 2) == ("C♯4", "C4") and tab.is_disabled(decision)
    tab.click("Undo changes")
    expect drawn(tab, 2) == ("C♯4", "D4") and tab.is_enabled(decision)
  })
}

test "a tune is drawn as it was played, whatever a player had been trying out" with test_tabs {
  play(() => {
    (admin, ann, id) = set_up_family_as_player()
    approve(ann, id)
    tab = ann.open_tab("/tunes/{id}")
    tab.click("Use the nearest bells")
    mark_as_played(admin, id)
    wait(5s)
    expect tab.texts(css("header .badge")) == ["Played"] and drawn(tab, 2) == ("C♯4", "D4")
  })
}

test "a player who is made a family again is shown the tune that they'd approve" with test_tabs {
  play(() => {
    (admin, ann, id) = set_up_family_as_player()
    tab = ann.open_tab("/tunes/{id}")
    tab.click("Use the nearest bells")
    give_role(admin, "ann", :family)
    wait(5s)
    expect drawn(tab, 2) == ("C♯4", "D4") and tab.is_enabled("Approve")
  })
}

table Button     | label: Str {
  suggest        | "Use the nearest bells"
  undo           | "Undo changes"
  send           | "Send to the family"
  approve        | "Approve"
  mark_as_played | "Mark as played"
  fit_again      | "Fit it again"
}

// What happens away from Ann's screen.
type News =
  | proposal
  | approval
  | played
  | new_bell
  | lost_bell
  | lost_choice
  | longer_note
  | other_note
  | demotion

type Event = press(Button) | hear(News)
type Events = List<Event> where it.size <= 6

// Does nothing if the screen doesn't offer that button.
fn Button.press_in(self, tab: BrowserTab) {
  if not tab.is_visible(@label) or tab.is_disabled(@label) { return }
  tab.click(@label)
  if tab.count(css("dialog")) > 0 { tab.click(css("dialog button", showing: "Yes, ")) }
}

fn News.happen(self, admin: TestClient, ann: TestClient, id: Str) {
  match self {
    :proposal => attempt(() => send_replacements(admin, id, [(1, 64), (5, 64)]))
    :approval => attempt(() => approve(ann, id))
    :played => attempt(() => mark_as_played(admin, id))
    :new_bell => set_bells(admin, "C4 C#4 D4 E4 F4 G4")
    :lost_bell => set_bells(admin, "C4 D4 E4 G4")
    :lost_choice => set_bells(admin, "D4 E4 F4 G4")
    :longer_note => retype(ann, id, "{melody} -")
    :other_note => retype(ann, id, "C4 C#4 D4 E4 G4 F#4 C4 E4")
    :demotion => give_role(admin, "ann", :family)
  }
}

fn retype(family: TestClient, id: Str, typed: Str) {
  if look_at(family, id).stage is :played { return }
  revise_to(family, id, details(typed, day: today))
}

fn on_chart(tab: BrowserTab) -> List<Text> {
  List.filled_by(tab.count(css(".note")), i => drawn(tab, i + 1).1)
}

fn on_server(client: TestClient, id: Str) -> List<Text> {
  look_at(client, id).arrangement.struck().map(pitch.name)
}

test "a decision is about the notes on the chart, and any that aren't saved can be taken back" (
  events: Events,
) with test_tabs {
  set_time_limit(120s)
  play(() => {
    (admin, ann, id) = set_up_family_as_player()
    tab = ann.open_tab("/tunes/{id}")
    for event in [Event.press(:suggest)] + events {
      (shown, stage) = (on_chart(tab), look_at(ann, id).stage)
      match event {
        :press(button) => {
          button.press_in(tab)
          after = look_at(ann, id).stage
          if after != stage and after is :approved | :played { expect on_server(ann, id) == shown }
        }
        :hear(news) => news.happen(admin, ann, id)
      }

      wait(3s)
      expect on_chart(tab) == on_server(ann, id) or tab.is_visible("Undo changes")
    }
  })
}

// ## Changes from elsewhere

test "a player's choices outlast a change that doesn't touch them, and can then be sent"
    with test_tabs {
  play(() => {
    (admin, ann, id) = set_up_ready()
    tab = admin.open_tab("/tunes/{id}")
    tab.click("Use the nearest bells")
    each(News.longer_note, :lost_bell).happen(admin, ann, id)
    wait(5s)
    expect drawn(tab, 2) == ("C♯4", "C4") and tab.count(css(".toast")) == 0

    // The first press is stopped if the tune has changed, so that the player can check it.
    for _ in 0..2 {
      Button.send.press_in(tab)
      wait(1s)
    }

    expect look_at(ann, id).arrangement.struck() == [60, 60, 62, 64, 67, 60, 60, 64]
  })
}

test "a choice whose bell has gone gives way to the saved replacement" with test_tabs {
  play(() => {
    (admin, ann, id) = set_up_ready()
    tab = admin.open_tab("/tunes/{id}")
    tab.click("Use the nearest bells")
    for news in [News.other_note, :lost_choice] {
      news.happen(admin, ann, id)
      wait(3s)
    }

    expect drawn(tab, 2) == ("C♯4", "D4") and not tab.is_visible("Undo changes")
  })
}

type Changes = List<News> where it.size <= 3

test "an unsent choice is kept just while it stands, and the player is told if one goes" (
  changes: Changes,
) with test_tabs {
  set_time_limit(120s)
  play(() => {
    (admin, ann, id) = set_up_family_as_player()
    tab = admin.open_tab("/tunes/{id}")
    tab.click("Use the nearest bells")
    var standing: List<Int> = [1, 5]
    for news in changes {
      (was, earlier_count) = (look_at(admin, id).arrangement, standing.size)
      news.happen(admin, ann, id)
      wait(3s)

      shown = admin.send(Server.tunes.one(id))
      is_now = shown.tune.arrangement
      is_answered = news is :proposal and is_now != was
      can_choose = tab.is_visible("Use the nearest bells") and not is_answered
      standing.retain(position => {
        can_choose
          and (is_now.melody.notes[position].pitch, is_now.shift) == (61, 0)
          and shown.bells.has(60)
          and not shown.bells.has(61)
      })

      var expected = on_server(admin, id)
      for position in standing { expected[position] = "C4" }
      expect on_chart(tab) == expected
      if standing.size < earlier_count { expect tab.count(css(".toast")) > 0 }
    }
  })
}

// ## A message in the conversation

test "an unsent message outlasts a reload, on its own tune only" with test_tabs {
  play(() => {
    (_, ann) = set_up_tower()
    (id, other) = (commission(ann, "C4"), commission(ann, "D4"))
    tab = ann.open_tab("/tunes/{id}")
    tab.type("Message", "At noon, please")
    wait(3s)
    tab.reload()
    expect tab.value("Message") == "At noon, please"
    expect tab.texts(css(".what")) == ["ann commissioned the tune"]

    tab.visit("/tunes/{other}")
    expect tab.value("Message") == ""
  })
}

test "an unsent message outlasts its family's being disabled, which stops the mail" with test_tabs {
  play(() => {
    (admin, ann) = set_up_tower()
    (id, ann_id) = (commission(ann, "C4"), id_of(admin, "ann"))
    (tab, since) = (ann.open_tab("/tunes/{id}"), checkpoint())
    tab.type("Message", "At noon, please")
    admin.send(Server.people.set_disabled(ann_id, true))
    expect becomes_true(60s, () => tab.is_visible("Your session has ended."))
    expect tab.texts(css(".sign-in button")) == ["Sign in"]

    send_message(admin, id, "Hello")
    wait(1m)
    admin.send(Server.people.set_disabled(ann_id, false))
    sign_in_by_form(tab, "ann", "a-password")
    expect becomes_true(15s, () => tab.texts(css("blockquote")) == ["Hello"])
    expect tab.address() == "/tunes/{id}" and tab.value("Message") == "At noon, please"
    wait(1m)
    expect since.outgoing_calls("MAIL").is_empty()
  })
}

// ## The message of a request for changes

const request = "What would you like changed?"

fn click_behind_dialog(tab: BrowserTab) {
  tab.point_at(css("dialog"), -40.0, -40.0)
  tab.pointer_down()
  tab.pointer_up()
}

test "a request's message outlasts its dialog, and the family is asked before leaving it"
    with test_tabs {
  play(() => {
    (_, ann, id) = set_up_ready()
    tab = ann.open_tab("/tunes/{id}")
    tab.click("Ask for changes")
    tab.type(request, "Note 2 sounds sad")
    for by_escape in [false, true] {
      if by_escape { tab.press("escape") } else { click_behind_dialog(tab) }
      expect tab.count(css("dialog")) == 0
      tab.click("Ask for changes")
      expect tab.value(request) == "Note 2 sounds sad"
    }

    tab.press("escape")
    expect look_at(ann, id).stage is :ready
    tab.click("Tunes")
    expect tab.address() == "/tunes/{id}" and tab.browser_messages().size == 1

    tab.click("Ask for changes")
    tab.click("Cancel")
    tab.click("Ask for changes")
    expect tab.value(request) == ""
    tab.press("escape")
    tab.click("Tunes")
    expect tab.address() == "/" and tab.browser_messages().size == 1
  })
}

test "a request's message isn't offered for another tune" with test_tabs {
  play(() => {
    (_, ann, id) = set_up_ready()
    _ = commission(ann, "C4", title: "Another")
    tab = ann.open_tab("/tunes/{id}")
    tab.set_allowed(:dialogs, true)
    tab.click("Ask for changes")
    tab.type(request, "Note 2 sounds sad")
    tab.press("escape")
    for link in ["Tunes", "Another", "Ask for changes"] { tab.click(link) }
    expect tab.value(request) == "" and tab.browser_messages().size == 1
  })
}

type Ending = escapes | cancels | sends | sends_offline

// Each time, Ann opens the dialog if she can, may type, and ends it. Then there's news.
type Visits = List<(Bool, Ending, News)> where it.size <= 3

test "a request's message can be reached until it's sent or canceled, whatever happens meanwhile" (
  visits: Visits,
) with test_tabs {
  set_time_limit(120s)
  play(() => {
    (admin, ann, id) = set_up_family_as_player()
    tab = ann.open_tab("/tunes/{id}")
    var unsent = ""
    for i, (does_type, ending, news) in [(true, Ending.escapes, News.approval)] + visits {
      if unsent == "" and not tab.is_visible("Ask for changes") { break }
      tab.click("Ask for changes")
      expect tab.value(request) == unsent
      if does_type {
        unsent = "Message {i}"
        tab.type(request, unsent)
      }

      is_sent = ending is :sends and unsent != "" and look_at(ann, id).stage is not :played
      if ending is :sends_offline { tab.set_network(:offline, optional: true) }
      if ending is :sends | :sends_offline { tab.click("Send to the player") }

      // The first press is stopped if the tune has changed, so that the family can check it.
      wait(1s)
      if tab.count(css("dialog", showing: "has changed since")) > 0 {
        tab.click("Send to the player")
      }

      wait(45s)
      tab.set_network(:ok)
      if ending is :cancels { tab.click("Cancel") } else { tab.press("escape") }
      if is_sent {
        expect ann.send(Server.history.of_tune(id))[0].step == :asked_for_changes(unsent)
      }

      if is_sent or ending is :cancels { unsent = "" }
      news.happen(admin, ann, id)
      wait(45s)
    }

    if unsent != "" {
      tab.click("Ask for changes")
      expect tab.value(request) == unsent
      tab.press("escape")
    }

    tab.click("Tunes")
    expect (tab.address() == "/") == (unsent == "")
  })
}

// ## Leaving a screen

test "a player is asked before leaving bells or choices that aren't saved" with test_tabs {
  play(() => {
    (player, _, id) = set_up_ready()
    (address, change, save) = each(
      (Text("/bells"), "Fill octave 5", "Save the bells"),
      (Text("/tunes/{id}"), "Use the nearest bells", "Send to the family"),
    )

    tab = player.open_tab(address)
    tab.click(change)
    tab.click("Tunes")
    expect tab.address() == address and tab.browser_messages().size == 1

    tab.click(save)
    tab.click("Tunes")
    expect tab.address() == "/" and tab.browser_messages().size == 1
  })
}

test "a player is asked before leaving a limit that isn't saved, even once the bells are"
    with test_tabs {
  play(() => {
    tab = set_up_ready().0.open_tab("/bells")
    tab.type("Fastest ringing", each("300", "fast"))
    tab.click("Fill octave 5")
    tab.click("Tunes")
    expect tab.address() == "/bells" and tab.browser_messages().size == 1

    tab.click("Save the bells")
    tab.click("Tunes")
    expect tab.address() == "/bells" and tab.browser_messages().size == 2

    tab.click("Undo the change")
    expect tab.value("Fastest ringing") == ""
    tab.click("Tunes")
    expect tab.address() == "/" and tab.browser_messages().size == 2
  })
}

test "notes that are picked out while editing outlast a look at the bells, but not Cancel"
    with test_tabs {
  play(() => {
    (_, ann, id) = set_up_ready()
    tab = ann.open_tab("/tunes/{id}/edit")
    tab.click("Pick it out on a keyboard")
    tab.click("Hold for a beat")
    tab.click("Bells")
    tab.back()
    expect tab.value("Melody") == "{melody} -"

    tab.click("Cancel")
    tab.click("Edit")
    expect tab.value("Melody") == melody
  })
}

// All that someone can make on a screen.
fn work_on(tab: BrowserTab) -> List<Text> {
  typed = ["Title", "Melody"].filter(it => tab.count(role(:field, it)) > 0).map(it => tab.value(it))
  typed + tab.texts(css(".key.bell")) + tab.texts(css(".changes select option:checked"))
}

fn open_folded_parts(tab: BrowserTab) {
  folded = css("main details:not([open]) > summary")
  if tab.count(folded) > 0 { tab.click(folded) }
}

// This finds the buttons by itself, and takes just the first key of each octave.
test "whatever a button has made is still there after leaving, or the person was asked"
    with test_tabs {
  set_time_limit(3m)
  play(() => {
    (player, ann, id) = set_up_ready()
    (person, address) = each(
      (copy player, Text("/bells")),
      (copy player, Text("/tunes/{id}")),
      (copy ann, Text("/commission")),
      (copy ann, Text("/tunes/{id}/edit")),
    )

    by_reload = each(false, true)
    tab = person.open_tab(address)
    tab.set_allowed(:dialogs, true)
    open_folded_parts(tab)
    var tried = 0
    for label in tab.texts(css("main button:not(.key ~ .key)")) {
      open_folded_parts(tab)
      button = css("main button", text: label)
      if tab.count(button) == 0 { continue }
      before = work_on(tab)
      tab.click(button)
      if tab.address() != address {
        tab.visit(address)
        continue
      }

      (made, questions) = (work_on(tab), tab.browser_messages().size)
      if made == before { continue }
      if by_reload {
        tab.reload()
      } else {
        tab.click("Tunes")
        tab.back()
      }

      expect work_on(tab) == made or tab.browser_messages().size > questions
      tried += 1
    }

    expect tried > 0
  })
}
