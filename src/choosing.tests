// What becomes of the choices that a player makes while a save of their own is on its way.
import test_server { NetworkMode }
import test_tabs { BrowserTab, becomes_true, css }
import server/scenarios { TestClient, wait }
import ../share/pitch { Pitch }
import ../site/src/sound { Speaker }
import ./main { play }
import ./testing/accounts { invited }
import ./testing/samples { details, two_missing }
import ./testing/set_ups { set_up_tower }
import ./testing/steps {
  ask_for_changes, commission, look_at, revise_to, send_replacements, set_bells,
}

with scenarios, Speaker = Silence {}

// The simulated browser has no sound, and is far quicker than a real one.
data Silence {}

Silence is Speaker {
  fn ring(self, _pitch: Int, _at: Moment) {}
}

// Returns the player's tab, which has just sent D4 for note 2, with Ann and the id of her tune.
fn set_up_saving(network: NetworkMode) -> (BrowserTab, TestClient, Text) {
  (player, ann) = set_up_tower()
  id = commission(ann, two_missing)
  desk = player.open_tab("/tunes/{id}")
  desk.type("Bell for note 2", "62")
  desk.set_network(network)
  desk.click("Save for now")
  (desk, ann, id)
}

fn chosen_on(desk: BrowserTab) -> List<Text> { [2, 6].map(n => desk.value("Bell for note {n}")) }
fn notices_on(desk: BrowserTab) -> List<Text> { desk.texts(css(".toast")) }

test "a suggestion takes the place of earlier choices, and saves nothing" with test_tabs {
  play(() => {
    (player, ann) = set_up_tower()
    set_bells(player, "C4 D4 E4 F4 G4 C#6")
    id = commission(ann, two_missing)
    expect look_at(ann, id).arrangement.shift == 0
    desk = player.open_tab("/tunes/{id}")
    desk.click("Use other octaves")
    expect chosen_on(desk) == ["85", "65"]
    desk.click("Use the nearest bells")
    expect chosen_on(desk) == ["60", "65"] and desk.is_visible("Not sent yet")
    expect look_at(ann, id).arrangement.replacements.is_empty()
  })
}

test "a choice that's made before the reply to a save stays, and can then be sent" with test_tabs {
  play(() => {
    (desk, ann, id) =
      set_up_saving(each(NetworkMode.late_request(1s), :late_reply(1s), :lost_reply(1)))
    desk.type("Bell for note 6", "67")
    wait(4s)
    expect chosen_on(desk) == ["62", "67"]
    expect desk.is_visible("Not sent yet") and notices_on(desk).is_empty()
    expect ann.open_tab("/tunes/{id}").texts(css(".replaced .number")) == ["2"]

    desk.click("Send to the family")
    expect look_at(ann, id).stage is :ready and not desk.is_visible("Not sent yet")
    expect look_at(ann, id).arrangement.struck() == [60, 62, 62, 64, 67, 67, 60, 64, 65, 67]
  })
}

test "so does a change to the note that's being saved, or clearing it" with test_tabs {
  play(() => {
    desk = set_up_saving(each(NetworkMode.late_request(1s), :late_reply(1s))).0
    bell = each("64", "")
    desk.type("Bell for note 2", bell)
    wait(4s)
    expect chosen_on(desk) == [bell, ""]
    expect desk.is_visible("Not sent yet") and notices_on(desk).is_empty()

    desk.click("Undo changes")
    expect chosen_on(desk) == ["62", ""] and not desk.is_visible("Not sent yet")
  })
}

test "going back to what was saved before counts as unsent, even before the reply" with test_tabs {
  play(() => {
    (desk, _, id) = set_up_saving(:late_request(2s))
    make([each(Move.no_second, :undo)], desk)
    desk.click("Tunes")
    wait(4s)
    expect desk.address() == "/tunes/{id}" and desk.browser_messages().size == 1
    expect chosen_on(desk) == ["", ""] and desk.is_visible("Not sent yet")
  })
}

test "a player is told if another fills a note that they had cleared" with test_tabs {
  play(() => {
    (desk, _, id) = set_up_saving(:ok)
    desk.type("Bell for note 2", "")
    send_replacements(invited("pia", :player).0, id, [(1, 64)])
    expect becomes_true(5s, () => chosen_on(desk) == ["64", ""])
    expect desk.has_text(css(".toast"), "please choose again")
  })
}

test "another player's proposal drops those choices, just before the save or just after it"
    with test_tabs {
  play(() => {
    pia = invited("pia", :player).0
    (network, bell) = each(
      (NetworkMode.late_request(1s), Pitch(64)),
      (NetworkMode.late_request(1s), Pitch(62)),
      (NetworkMode.late_reply(1s), Pitch(64)),
    )

    (desk, _, id) = set_up_saving(network)
    desk.type("Bell for note 6", "67")
    send_replacements(pia, id, [(1, bell)])
    wait(4s)
    expect chosen_on(desk) == ["{bell}", ""] and not desk.is_visible("Not sent yet")
    expect desk.has_text(css(".toast"), "please choose again")
  })
}

// ## Any choices, on any network

// A move with no bell is a button.
table Move  | control: Str            | bell: Str? {
  second_d  | "Bell for note 2"       | "62"
  second_e  | "Bell for note 2"       | "64"
  no_second | "Bell for note 2"       | ""
  sixth_f   | "Bell for note 6"       | "65"
  sixth_g   | "Bell for note 6"       | "67"
  no_sixth  | "Bell for note 6"       | ""
  nearest   | "Use the nearest bells" | none
  undo      | "Undo changes"          | none
}

type Moves = List<Move> where it.size <= 3

fn make(moves: [Move], desk: BrowserTab) {
  for move in moves {
    if move.bell is some(bell) {
      desk.type(move.control, bell)
    } else if desk.is_visible(move.control) {
      desk.click(move.control)
    }
  }
}

type Trouble = late_request | late_reply | lost_reply | outage
type Meanwhile = nothing_else | longer_note | new_bell | proposal

table Trouble.network(self) -> NetworkMode {
  :late_request => :late_request(1500ms)
  :late_reply   => :late_reply(1500ms)
  :lost_reply   => :lost_reply(1)
  :outage       => :offline
}

fn saved_for(ann: TestClient, id: Str) -> List<Text> {
  replacements = look_at(ann, id).arrangement.replacements
  [1, 5].map(position => replacements.get(position).map(bell => "{bell}") else "")
}

// Waits until the page has caught up, and says whether it showed a notice about the choices.
fn is_told(desk: BrowserTab, trouble: Trouble) -> Bool {
  if trouble is :outage { wait(35s) }
  desk.set_network(:ok)
  becomes_true(20s, () => not notices_on(desk).is_empty())
}

test "what a player last chose stays through their own save, and only another's proposal drops it" (
  before: Moves,
  during: Moves,
  trouble: Trouble,
  meanwhile: Meanwhile,
) with test_tabs {
  set_time_limit(120s)
  play(() => {
    ((player, ann), pia) = (set_up_tower(), invited("pia", :player).0)
    id = commission(ann, two_missing)
    send_replacements(player, id, [(1, 62), (5, 67)])

    // With a request standing, there's something to send even if nothing has been chosen.
    ask_for_changes(ann, id, "Higher, please")
    desk = player.open_tab("/tunes/{id}")
    make(before, desk)
    desk.set_network(trouble.network())
    desk.click(css(".workbench .primary"))
    make(during, desk)
    (chosen, saved) = (chosen_on(desk), saved_for(ann, id))
    match meanwhile {
      :nothing_else => {}
      :longer_note => revise_to(ann, id, details("{two_missing} -"))
      :new_bell => set_bells(pia, "C4 D4 E4 F4 G4 C7")
      :proposal => send_replacements(pia, id, [(1, 65), (5, 67)])
    }

    was_told = is_told(desk, trouble)
    if meanwhile is :proposal {
      expect chosen_on(desk) == ["65", "67"] and not desk.is_visible("Not sent yet")
      if [0, 1].any(i => chosen[i] != saved[i] and chosen[i] != ["65", "67"][i]) { expect was_told }
      return
    }

    is_unsent = chosen != saved_for(ann, id)
    expect chosen_on(desk) == chosen and not was_told
    expect desk.is_visible("Not sent yet") == is_unsent
    desk.click("Tunes")
    expect (desk.address() == "/") == not is_unsent
  })
}
