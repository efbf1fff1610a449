// What becomes of the replacements that a player has chosen on the page, and hasn't sent yet.
import test_server { NetworkMode }
import test_tabs { BrowserTab, becomes_true, css }
import server/scenarios { TestClient, wait }
import ../share/pitch { Pitch }
import ../site/src/sound { Speaker }
import ./main { play }
import ./tunes
import ./testing/accounts { give_role, invited }
import ./testing/elsewhere { News }
import ./testing/samples { barred, details, short_and_long, two_missing }
import ./testing/screens { drawn }
import ./testing/set_ups { set_up_family_as_player, set_up_ready, set_up_tower, set_up_tune }
import ./testing/steps {
  approve, ask_for_changes, commission, look_at, mark_as_played, revise_to, send_replacements,
  set_bells,
}

with scenarios

fn chosen_on(desk: BrowserTab) -> List<Text> { [2, 6].map(n => desk.value("Bell for note {n}")) }
fn notices_on(desk: BrowserTab) -> List<Text> { desk.texts(css(".toast")) }

// ## Choosing and sending

test "a player's choices show on the chart, and reach the family once they're sent" with test_tabs {
  play(() => {
    (player, ann, id) = set_up_tune()
    (desk, home) = (player.open_tab("/tunes/{id}"), ann.open_tab("/tunes/{id}"))
    expect home.texts(css(".changes td"))
      == ["2", "C♯4", "C♯4", "Not chosen yet", "6", "C♯4", "C♯4", "Not chosen yet"]
    expect home.count(css("select")) == 0 and not home.is_visible("Use the nearest bells")

    desk.type("Bell for note 2", "62")
    expect drawn(desk, 2) == ("C♯4", "D4") and drawn(desk, 6) == ("C♯4", "D4")
    desk.type("Bell for note 6", "")
    expect desk.is_visible("Save for now")
    expect desk.has_text(css(".summary"), "Of its 8 notes, 1 is replaced and 1 has no bell.")
    desk.type("Bell for note 6", "65")
    expect look_at(ann, id).stage is :needs_replacements

    desk.click("Send to the family")
    expect not desk.is_visible("Send to the family") and desk.count(css(".toast")) == 0
    expect becomes_true(15s, () => home.is_visible("Ready for you to approve"))
    expect home.texts(css(".changes td:last-child")) == ["D4, up 1 semitone", "F4, up 4 semitones"]
    expect home.texts(css(".replaced .number")) == ["2", "6"] and drawn(home, 6) == ("C♯4", "F4")
  })
}

test "a suggestion takes the place of earlier choices, and saves nothing" with test_tabs {
  play(() => {
    (player, ann) = set_up_tower()
    set_bells(player, "C4 D4 E4 F4 G4 C#6")
    id = commission(ann, two_missing)
    expect look_at(ann, id).arrangement.shift == 0
    desk = player.open_tab("/tunes/{id}")
    desk.click("Use other octaves")
    expect chosen_on(desk) == ["85", "65"]
    desk.click("Use the nearest bells")
    expect chosen_on(desk) == ["60", "65"] and desk.is_visible("Not sent yet")
    expect look_at(ann, id).arrangement.replacements.is_empty()
  })
}

// ## A chart that shows unsent choices

test "a tune isn't approved or marked as played while its chart shows unsent choices"
    with test_tabs {
  play(() => {
    (_, ann, id) = set_up_family_as_player()
    decision = each("Approve", "Mark as played")
    if decision == "Mark as played" { approve(ann, id) }
    tab = ann.open_tab("/tunes/{id}")
    tab.click("Use the nearest bells")
    expect drawn(tab, 2) == ("C♯4", "C4") and tab.is_disabled(decision)
    tab.click("Undo changes")
    expect drawn(tab, 2) == ("C♯4", "D4") and tab.is_enabled(decision)
  })
}

test "a tune is drawn as it was played, whatever a player had been trying out" with test_tabs {
  play(() => {
    (admin, ann, id) = set_up_family_as_player()
    approve(ann, id)
    tab = ann.open_tab("/tunes/{id}")
    tab.click("Use the nearest bells")
    mark_as_played(admin, id)
    wait(5s)
    expect tab.texts(css("header .badge")) == ["Played"] and drawn(tab, 2) == ("C♯4", "D4")
  })
}

test "a player who is made a family again is shown the tune that they'd approve" with test_tabs {
  play(() => {
    (admin, ann, id) = set_up_family_as_player()
    tab = ann.open_tab("/tunes/{id}")
    tab.click("Use the nearest bells")
    give_role(admin, "ann", :family)
    wait(5s)
    expect drawn(tab, 2) == ("C♯4", "D4") and tab.is_enabled("Approve")
  })
}

table Button     | label: Str {
  suggest        | "Use the nearest bells"
  undo           | "Undo changes"
  send           | "Send to the family"
  approve        | "Approve"
  mark_as_played | "Mark as played"
  fit_again      | "Fit it again"
}

type Event = press(Button) | hear(News)
type Events = List<Event> where it.size <= 6

// Does nothing if the screen doesn't offer that button.
fn Button.press_in(self, tab: BrowserTab) {
  if not tab.is_visible(@label) or tab.is_disabled(@label) { return }
  tab.click(@label)
  if tab.count(css("dialog")) > 0 { tab.click(css("dialog button", showing: "Yes, ")) }
}

fn on_chart(tab: BrowserTab) -> List<Text> {
  List.filled_by(tab.count(css(".note")), i => drawn(tab, i + 1).1)
}

fn on_server(client: TestClient, id: Str) -> List<Text> {
  look_at(client, id).arrangement.struck().map(pitch.name)
}

test "a decision is about the notes on the chart, and any that aren't saved can be taken back" (
  events: Events,
) with test_tabs {
  set_time_limit(120s)
  play(() => {
    (admin, ann, id) = set_up_family_as_player()
    tab = ann.open_tab("/tunes/{id}")
    for event in [Event.press(:suggest)] + events {
      (shown, stage) = (on_chart(tab), look_at(ann, id).stage)
      match event {
        :press(button) => {
          button.press_in(tab)
          after = look_at(ann, id).stage
          if after != stage and after is :approved | :played { expect on_server(ann, id) == shown }
        }
        :hear(news) => news.happen(admin, ann, id)
      }

      wait(3s)
      expect on_chart(tab) == on_server(ann, id) or tab.is_visible("Undo changes")
    }
  })
}

// ## Changes from elsewhere

test "a player's unsent choices are dropped if the family changes the melody" with test_tabs {
  play(() => {
    (player, ann, id) = set_up_tune()
    desk = player.open_tab("/tunes/{id}")
    desk.click("Use the nearest bells")
    expect desk.value("Bell for note 6") == "60"
    revise_to(ann, id, details("C4 Eb4 D4 E4 G4 F4 C4 E4 G4"))
    expect becomes_true(15s, () => desk.has_text(css("body"), "please choose again"))
    expect desk.value("Bell for note 2") == "" and not desk.is_visible("Send to the family")
  })
}

test "a player's unsent choices outlast a new rhythm" with test_tabs {
  play(() => {
    (player, ann) = set_up_tower()
    id = commission(ann, short_and_long)
    desk = player.open_tab("/tunes/{id}")
    desk.click("Use the nearest bells")
    revise_to(ann, id, barred("C4 G4 | C#4 R", 2))
    expect becomes_true(15s, () => desk.has_text(css(".rhythm"), "2 beats in a bar"))
    expect desk.value("Bell for note 3") == "60" and desk.count(css(".toast")) == 0
  })
}

test "a player's choices outlast an approval, which they're told of before sending" with test_tabs {
  play(() => {
    (player, ann, id) = set_up_ready()
    desk = player.open_tab("/tunes/{id}")
    desk.click("Use the nearest bells")
    approve(ann, id)
    expect becomes_true(15s, () => desk.is_visible("Sending these cancels the family's approval."))
    expect desk.value("Bell for note 2") == "60"
    desk.click("Send to the family")
    expect look_at(ann, id).stage is :approved
    desk.click("Undo changes")
    expect desk.value("Bell for note 2") == "62"
  })
}

test "a player's choices outlast a change that doesn't touch them, and can then be sent"
    with test_tabs {
  play(() => {
    (admin, ann, id) = set_up_ready()
    tab = admin.open_tab("/tunes/{id}")
    tab.click("Use the nearest bells")
    each(News.longer_note, :lost_bell).happen(admin, ann, id)
    wait(5s)
    expect drawn(tab, 2) == ("C♯4", "C4") and tab.count(css(".toast")) == 0

    // The first press is stopped if the tune has changed, so that the player can check it.
    for _ in 0..2 {
      Button.send.press_in(tab)
      wait(1s)
    }

    expect look_at(ann, id).arrangement.struck() == [60, 60, 62, 64, 67, 60, 60, 64]
  })
}

test "a choice whose bell has gone gives way to the saved replacement" with test_tabs {
  play(() => {
    (admin, ann, id) = set_up_ready()
    tab = admin.open_tab("/tunes/{id}")
    tab.click("Use the nearest bells")
    for news in [News.other_note, :lost_choice] {
      news.happen(admin, ann, id)
      wait(3s)
    }

    expect drawn(tab, 2) == ("C♯4", "D4") and not tab.is_visible("Undo changes")
  })
}

type Changes = List<News> where it.size <= 3

test "an unsent choice is kept just while it stands, and the player is told if one goes" (
  changes: Changes,
) with test_tabs {
  set_time_limit(120s)
  play(() => {
    (admin, ann, id) = set_up_family_as_player()
    tab = admin.open_tab("/tunes/{id}")
    tab.click("Use the nearest bells")
    var standing: List<Int> = [1, 5]
    for news in changes {
      (was, earlier_count) = (look_at(admin, id).arrangement, standing.size)
      news.happen(admin, ann, id)
      wait(3s)

      shown = admin.send(Server.tunes.one(id))
      is_now = shown.tune.arrangement
      is_answered = news is :proposal and is_now != was
      can_choose = tab.is_visible("Use the nearest bells") and not is_answered
      standing.retain(position => {
        can_choose
          and (is_now.melody.notes[position].pitch, is_now.shift) == (61, 0)
          and shown.bells.has(60)
          and not shown.bells.has(61)
      })

      var expected = on_server(admin, id)
      for position in standing { expected[position] = "C4" }
      expect on_chart(tab) == expected
      if standing.size < earlier_count { expect tab.count(css(".toast")) > 0 }
    }
  })
}

// ## While the player's own save is on its way

// With this, choosing a bell needs no real browser, and the simulated one is far quicker.
data Silence {}

Silence is Speaker {
  fn ring(self, _pitch: Int, _at: Moment) {}
}

// Returns the player's tab, which has just sent D4 for note 2, with Ann and the id of her tune.
fn set_up_saving(network: NetworkMode) -> (BrowserTab, TestClient, Text) {
  (player, ann) = set_up_tower()
  id = commission(ann, two_missing)
  desk = player.open_tab("/tunes/{id}")
  desk.type("Bell for note 2", "62")
  desk.set_network(network)
  desk.click("Save for now")
  (desk, ann, id)
}

test "a choice that's made before the reply to a save stays, and can then be sent"
    with test_tabs, Speaker = Silence {} {
  play(() => {
    (desk, ann, id) =
      set_up_saving(each(NetworkMode.late_request(1s), :late_reply(1s), :lost_reply(1)))
    desk.type("Bell for note 6", "67")
    wait(4s)
    expect chosen_on(desk) == ["62", "67"]
    expect desk.is_visible("Not sent yet") and notices_on(desk).is_empty()
    expect ann.open_tab("/tunes/{id}").texts(css(".replaced .number")) == ["2"]

    desk.click("Send to the family")
    expect look_at(ann, id).stage is :ready and not desk.is_visible("Not sent yet")
    expect look_at(ann, id).arrangement.struck() == [60, 62, 62, 64, 67, 67, 60, 64, 65, 67]
  })
}

test "so does a change to the note that's being saved, or clearing it"
    with test_tabs, Speaker = Silence {} {
  play(() => {
    desk = set_up_saving(each(NetworkMode.late_request(1s), :late_reply(1s))).0
    bell = each("64", "")
    desk.type("Bell for note 2", bell)
    wait(4s)
    expect chosen_on(desk) == [bell, ""]
    expect desk.is_visible("Not sent yet") and notices_on(desk).is_empty()

    desk.click("Undo changes")
    expect chosen_on(desk) == ["62", ""] and not desk.is_visible("Not sent yet")
  })
}

test "going back to what was saved before counts as unsent, even before the reply"
    with test_tabs, Speaker = Silence {} {
  play(() => {
    (desk, _, id) = set_up_saving(:late_request(2s))
    make([each(Move.no_second, :undo)], desk)
    desk.click("Tunes")
    wait(4s)
    expect desk.address() == "/tunes/{id}" and desk.browser_messages().size == 1
    expect chosen_on(desk) == ["", ""] and desk.is_visible("Not sent yet")
  })
}

test "a player is told if another fills a note that they had cleared"
    with test_tabs, Speaker = Silence {} {
  play(() => {
    (desk, _, id) = set_up_saving(:ok)
    desk.type("Bell for note 2", "")
    send_replacements(invited("pia", :player).0, id, [(1, 64)])
    expect becomes_true(5s, () => chosen_on(desk) == ["64", ""])
    expect desk.has_text(css(".toast"), "please choose again")
  })
}

test "another player's proposal drops those choices, just before the save or just after it"
    with test_tabs, Speaker = Silence {} {
  play(() => {
    pia = invited("pia", :player).0
    (network, bell) = each(
      (NetworkMode.late_request(1s), Pitch(64)),
      (NetworkMode.late_request(1s), Pitch(62)),
      (NetworkMode.late_reply(1s), Pitch(64)),
    )

    (desk, _, id) = set_up_saving(network)
    desk.type("Bell for note 6", "67")
    send_replacements(pia, id, [(1, bell)])
    wait(4s)
    expect chosen_on(desk) == ["{bell}", ""] and not desk.is_visible("Not sent yet")
    expect desk.has_text(css(".toast"), "please choose again")
  })
}

// ## Any choices during that save, on any network

// A move with no bell is a button.
table Move  | control: Str            | bell: Str? {
  second_d  | "Bell for note 2"       | "62"
  second_e  | "Bell for note 2"       | "64"
  no_second | "Bell for note 2"       | ""
  sixth_f   | "Bell for note 6"       | "65"
  sixth_g   | "Bell for note 6"       | "67"
  no_sixth  | "Bell for note 6"       | ""
  nearest   | "Use the nearest bells" | none
  undo      | "Undo changes"          | none
}

type Moves = List<Move> where it.size <= 3

fn make(moves: [Move], desk: BrowserTab) {
  for move in moves {
    if move.bell is some(bell) {
      desk.type(move.control, bell)
    } else if desk.is_visible(move.control) {
      desk.click(move.control)
    }
  }
}

type Trouble = late_request | late_reply | lost_reply | outage
type Meanwhile = nothing_else | longer_note | new_bell | proposal

table Trouble.network(self) -> NetworkMode {
  :late_request => :late_request(1500ms)
  :late_reply   => :late_reply(1500ms)
  :lost_reply   => :lost_reply(1)
  :outage       => :offline
}

fn saved_for(ann: TestClient, id: Str) -> List<Text> {
  replacements = look_at(ann, id).arrangement.replacements
  [1, 5].map(position => replacements.get(position).map(bell => "{bell}") else "")
}

// Waits until the page has caught up, and says whether it showed a notice about the choices.
fn is_told(desk: BrowserTab, trouble: Trouble) -> Bool {
  if trouble is :outage { wait(35s) }
  desk.set_network(:ok)
  becomes_true(20s, () => not notices_on(desk).is_empty())
}

test "what a player last chose stays through their own save, and only another's proposal drops it" (
  before: Moves,
  during: Moves,
  trouble: Trouble,
  meanwhile: Meanwhile,
) with test_tabs, Speaker = Silence {} {
  set_time_limit(120s)
  play(() => {
    ((player, ann), pia) = (set_up_tower(), invited("pia", :player).0)
    id = commission(ann, two_missing)
    send_replacements(player, id, [(1, 62), (5, 67)])

    // With a request standing, there's something to send even if nothing has been chosen.
    ask_for_changes(ann, id, "Higher, please")
    desk = player.open_tab("/tunes/{id}")
    make(before, desk)
    desk.set_network(trouble.network())
    desk.click(css(".workbench .primary"))
    make(during, desk)
    (chosen, saved) = (chosen_on(desk), saved_for(ann, id))
    match meanwhile {
      :nothing_else => {}
      :longer_note => revise_to(ann, id, details("{two_missing} -"))
      :new_bell => set_bells(pia, "C4 D4 E4 F4 G4 C7")
      :proposal => send_replacements(pia, id, [(1, 65), (5, 67)])
    }

    was_told = is_told(desk, trouble)
    if meanwhile is :proposal {
      expect chosen_on(desk) == ["65", "67"] and not desk.is_visible("Not sent yet")
      if [0, 1].any(i => chosen[i] != saved[i] and chosen[i] != ["65", "67"][i]) { expect was_told }
      return
    }

    is_unsent = chosen != saved_for(ann, id)
    expect chosen_on(desk) == chosen and not was_told
    expect desk.is_visible("Not sent yet") == is_unsent
    desk.click("Tunes")
    expect (desk.address() == "/") == not is_unsent
  })
}
