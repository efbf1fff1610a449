// What becomes of the work that someone has done on the page, and hasn't sent yet. A player's
// choices of replacements are in choosing.tests.
import test_tabs { BrowserTab, becomes_true, css, role }
import server/scenarios { checkpoint, wait }
import ./history
import ./main { play }
import ./people
import ./testing/accounts { id_of, sign_in_by_form }
import ./testing/elsewhere { News }
import ./testing/samples { melody }
import ./testing/set_ups { set_up_family_as_player, set_up_ready, set_up_tower }
import ./testing/steps { commission, look_at, send_message }

with scenarios

// ## A message in the conversation

test "an unsent message outlasts a reload, on its own tune only" with test_tabs {
  play(() => {
    (_, ann) = set_up_tower()
    (id, other) = (commission(ann, "C4"), commission(ann, "D4"))
    tab = ann.open_tab("/tunes/{id}")
    tab.type("Message", "At noon, please")
    wait(3s)
    tab.reload()
    expect tab.value("Message") == "At noon, please"
    expect tab.texts(css(".what")) == ["ann commissioned the tune"]

    tab.visit("/tunes/{other}")
    expect tab.value("Message") == ""
  })
}

test "an unsent message outlasts its family's being disabled, which stops the mail" with test_tabs {
  play(() => {
    (admin, ann) = set_up_tower()
    (id, ann_id) = (commission(ann, "C4"), id_of(admin, "ann"))
    (tab, since) = (ann.open_tab("/tunes/{id}"), checkpoint())
    tab.type("Message", "At noon, please")
    admin.send(Server.people.set_disabled(ann_id, true))
    expect becomes_true(60s, () => tab.is_visible("Your session has ended."))
    expect tab.texts(css(".sign-in button")) == ["Sign in"]

    send_message(admin, id, "Hello")
    wait(1m)
    admin.send(Server.people.set_disabled(ann_id, false))
    sign_in_by_form(tab, "ann", "a-password")
    expect becomes_true(15s, () => tab.texts(css("blockquote")) == ["Hello"])
    expect tab.address() == "/tunes/{id}" and tab.value("Message") == "At noon, please"
    wait(1m)
    expect since.outgoing_calls("MAIL").is_empty()
  })
}

// ## The message of a request for changes

const request = "What would you like changed?"

fn click_behind_dialog(tab: BrowserTab) {
  tab.point_at(css("dialog"), -40.0, -40.0)
  tab.pointer_down()
  tab.pointer_up()
}

test "a request's message outlasts its dialog, and the family is asked before leaving it"
    with test_tabs {
  play(() => {
    (_, ann, id) = set_up_ready()
    tab = ann.open_tab("/tunes/{id}")
    tab.click("Ask for changes")
    tab.type(request, "Note 2 sounds sad")
    for by_escape in [false, true] {
      if by_escape { tab.press("escape") } else { click_behind_dialog(tab) }
      expect tab.count(css("dialog")) == 0
      tab.click("Ask for changes")
      expect tab.value(request) == "Note 2 sounds sad"
    }

    tab.press("escape")
    expect look_at(ann, id).stage is :ready
    tab.click("Tunes")
    expect tab.address() == "/tunes/{id}" and tab.browser_messages().size == 1

    tab.click("Ask for changes")
    tab.click("Cancel")
    tab.click("Ask for changes")
    expect tab.value(request) == ""
    tab.press("escape")
    tab.click("Tunes")
    expect tab.address() == "/" and tab.browser_messages().size == 1
  })
}

test "a request's message isn't offered for another tune" with test_tabs {
  play(() => {
    (_, ann, id) = set_up_ready()
    _ = commission(ann, "C4", title: "Another")
    tab = ann.open_tab("/tunes/{id}")
    tab.set_allowed(:dialogs, true)
    tab.click("Ask for changes")
    tab.type(request, "Note 2 sounds sad")
    tab.press("escape")
    for link in ["Tunes", "Another", "Ask for changes"] { tab.click(link) }
    expect tab.value(request) == "" and tab.browser_messages().size == 1
  })
}

type Ending = escapes | cancels | sends | sends_offline

// Each time, Ann opens the dialog if she can, may type, and ends it. Then there's news.
type Visits = List<(Bool, Ending, News)> where it.size <= 3

test "a request's message can be reached until it's sent or canceled, whatever happens meanwhile" (
  visits: Visits,
) with test_tabs {
  set_time_limit(120s)
  play(() => {
    (admin, ann, id) = set_up_family_as_player()
    tab = ann.open_tab("/tunes/{id}")
    var unsent = ""
    for i, (does_type, ending, news) in [(true, Ending.escapes, News.approval)] + visits {
      if unsent == "" and not tab.is_visible("Ask for changes") { break }
      tab.click("Ask for changes")
      expect tab.value(request) == unsent
      if does_type {
        unsent = "Message {i}"
        tab.type(request, unsent)
      }

      is_sent = ending is :sends and unsent != "" and look_at(ann, id).stage is not :played
      if ending is :sends_offline { tab.set_network(:offline, optional: true) }
      if ending is :sends | :sends_offline { tab.click("Send to the player") }

      // The first press is stopped if the tune has changed, so that the family can check it.
      wait(1s)
      if tab.count(css("dialog", showing: "has changed since")) > 0 {
        tab.click("Send to the player")
      }

      wait(45s)
      tab.set_network(:ok)
      if ending is :cancels { tab.click("Cancel") } else { tab.press("escape") }
      if is_sent {
        expect ann.send(Server.history.of_tune(id))[0].step == :asked_for_changes(unsent)
      }

      if is_sent or ending is :cancels { unsent = "" }
      news.happen(admin, ann, id)
      wait(45s)
    }

    if unsent != "" {
      tab.click("Ask for changes")
      expect tab.value(request) == unsent
      tab.press("escape")
    }

    tab.click("Tunes")
    expect (tab.address() == "/") == (unsent == "")
  })
}

// ## Leaving a screen

test "a player is asked before leaving bells or choices that aren't saved" with test_tabs {
  play(() => {
    (player, _, id) = set_up_ready()
    (address, change, save) = each(
      (Text("/bells"), "Fill octave 5", "Save the bells"),
      (Text("/tunes/{id}"), "Use the nearest bells", "Send to the family"),
    )

    tab = player.open_tab(address)
    tab.click(change)
    tab.click("Tunes")
    expect tab.address() == address and tab.browser_messages().size == 1

    tab.click(save)
    tab.click("Tunes")
    expect tab.address() == "/" and tab.browser_messages().size == 1
  })
}

test "a player is asked before leaving a limit that isn't saved, even once the bells are"
    with test_tabs {
  play(() => {
    tab = set_up_ready().0.open_tab("/bells")
    tab.type("Fastest ringing", each("300", "fast"))
    tab.click("Fill octave 5")
    tab.click("Tunes")
    expect tab.address() == "/bells" and tab.browser_messages().size == 1

    tab.click("Save the bells")
    tab.click("Tunes")
    expect tab.address() == "/bells" and tab.browser_messages().size == 2

    tab.click("Undo the change")
    expect tab.value("Fastest ringing") == ""
    tab.click("Tunes")
    expect tab.address() == "/" and tab.browser_messages().size == 2
  })
}

test "notes that are picked out while editing outlast a look at the bells, but not Cancel"
    with test_tabs {
  play(() => {
    (_, ann, id) = set_up_ready()
    tab = ann.open_tab("/tunes/{id}/edit")
    tab.click("Pick it out on a keyboard")
    tab.click("Hold for a beat")
    tab.click("Bells")
    tab.back()
    expect tab.value("Melody") == "{melody} -"

    tab.click("Cancel")
    tab.click("Edit")
    expect tab.value("Melody") == melody
  })
}

// All that someone can make on a screen.
fn work_on(tab: BrowserTab) -> List<Text> {
  typed = ["Title", "Melody"].filter(it => tab.count(role(:field, it)) > 0).map(it => tab.value(it))
  typed + tab.texts(css(".key.bell")) + tab.texts(css(".changes select option:checked"))
}

fn open_folded_parts(tab: BrowserTab) {
  folded = css("main details:not([open]) > summary")
  if tab.count(folded) > 0 { tab.click(folded) }
}

// This finds the buttons by itself, and takes just the first key of each octave.
test "whatever a button has made is still there after leaving, or the person was asked"
    with test_tabs {
  set_time_limit(3m)
  play(() => {
    (player, ann, id) = set_up_ready()
    (person, address) = each(
      (copy player, Text("/bells")),
      (copy player, Text("/tunes/{id}")),
      (copy ann, Text("/commission")),
      (copy ann, Text("/tunes/{id}/edit")),
    )

    by_reload = each(false, true)
    tab = person.open_tab(address)
    tab.set_allowed(:dialogs, true)
    open_folded_parts(tab)
    var tried = 0
    for label in tab.texts(css("main button:not(.key ~ .key)")) {
      open_folded_parts(tab)
      button = css("main button", text: label)
      if tab.count(button) == 0 { continue }
      before = work_on(tab)
      tab.click(button)
      if tab.address() != address {
        tab.visit(address)
        continue
      }

      (made, questions) = (work_on(tab), tab.browser_messages().size)
      if made == before { continue }
      if by_reload {
        tab.reload()
      } else {
        tab.click("Tunes")
        tab.back()
      }

      expect work_on(tab) == made or tab.browser_messages().size > questions
      tried += 1
    }

    expect tried > 0
  })
}
