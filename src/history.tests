import calls { Edit }
import test_tabs { becomes_true, css }
import server/scenarios { TestClient }
import ../share/fitting
import ./commissions
import ./main { play }
import ./tower
import ./tune { Details }
import ./tunes { TuneAndBells }
import ./testing/accounts { give_role, invited, invited_family }
import ./testing/runs { attempt, other_than }
import ./testing/samples { details, melody, today, two_missing }
import ./testing/set_ups { set_up_approved, set_up_limited_tower, set_up_ready, set_up_tower }
import ./testing/steps {
  approve, ask_for_changes, commission, look_at, mark_as_played, revise_to, seen_by, send_message,
  send_replacements, set_bells, set_limit,
}

with scenarios

test "the history says who did what, and what canceled an approval" with test_tabs {
  play(() => {
    (player, ann, id) = set_up_approved()
    revise_to(ann, id, details(melody))
    set_bells(player, "C4 D4 E4 G4")
    revise_to(ann, id, details(melody, title: "Another"))
    approve(ann, id)
    set_bells(player, "C4 D4 E4")
    set_bells(player, "C4 D4 E4 G4")
    expect ann.open_tab("/tunes/{id}").texts(css(".what")) == [
      "Admin changed the tower's bells",
      "Admin changed the tower's bells, which canceled the approval",
      "ann approved the arrangement",
      "ann edited the tune, which canceled the approval",
      "ann approved the arrangement",
      "Admin proposed replacements",
      "ann commissioned the tune",
    ]
  })
}

test "a family asks for changes, and the player answers and sends it back" with test_tabs {
  play(() => {
    (player, ann, id) = set_up_ready()
    home = ann.open_tab("/tunes/{id}")
    home.click("Ask for changes")
    home.type("What would you like changed?", "Could note 6 go up?")
    home.click("Send to the player")
    expect home.texts(css("header .badge")) == ["Changes asked for"]

    desk = player.open_tab("/")
    expect desk.texts(css("dd")) == ["1", "0", "0"]
    desk.click("Our song")
    desk.type("Message", "It would clash.")
    desk.click("Send")
    desk.click("Send it back as it is")
    expect desk.value("Message") == ""
    expect becomes_true(15s, () => home.is_visible("Ready for you to approve"))
    expect home.texts(css("blockquote")) == ["It would clash.", "Could note 6 go up?"]
  })
}

test "a message isn't an edit, and another family can't read it or add one" {
  play(() => {
    (_, ann, id) = set_up_approved()
    send_message(ann, id, "Thank you!")
    expect look_at(ann, id).stage is :approved

    bo = invited_family("bo")
    expect bo.send(Server.history.of_tune(id)) fails e and e.kind is :not_found
    expect send_message(bo, id, "Hello") fails e and e.kind is :not_found
  })
}

test "a family can write about a played tune, and delete it, but not change it" with test_tabs {
  play(() => {
    (player, ann) = set_up_tower()
    id = commission(ann, "C4 D4 E4", day: today)
    approve(ann, id)
    mark_as_played(player, id)
    home = ann.open_tab("/tunes/{id}")
    home.type("Message", "Thank you")
    home.click("Send")
    expect player.open_tab("/").texts(css("main .badge")) == ["Played", "Message"]
    expect not home.is_visible("Edit") and not home.is_visible("Ask for changes")

    home.click("Delete")
    home.click("Delete it")
    expect player.open_tab("/").texts(css(".empty"))
      == ["No commissions yet. Invite a family under People."]
  })
}

test "a tune shows its latest 200 lines, which are numbered within that tune" {
  play(() => {
    ann = invited_family("ann")
    (_, id) = (commission(ann, "C4"), commission(ann, "D4"))
    for n in 2..=201 {
      ann.send(Server.history.write(id, Message.of("Line {n}") else panic("that's short enough")))
    }

    lines = ann.send(Server.history.of_tune(id))
    expect lines.size == 200
    expect (lines[0].number, lines[0].step) == (201, :wrote("Line 201"))
    expect (lines[199].number, lines[199].step) == (2, :wrote("Line 2"))
  })
}

test "a family can't add to a conversation without end, but can still approve and delete" {
  set_time_limit(120s)
  play(() => {
    (player, ann, id) = set_up_ready()
    for _ in 2..500 { send_message(ann, id, "Hello") }

    refusal =
      "This tune's conversation is full. You can still approve the tune, or commission it afresh."
    asking = Server.commissions.ask_for_changes(seen_by(ann, id), "Higher")
    expect send_message(ann, id, "Hello") fails e and e.message == refusal
    expect ann.send(asking) fails e and e.message == refusal
    expect revise_to(ann, id, details(melody, title: "Another")) fails e and e.message == refusal

    // The player isn't held up, and nor is the family's next tune.
    send_message(player, id, "Hello")
    set_bells(player, "C5 C#5 D5 E5 G5")
    approve(ann, id)
    approve(ann, id)
    expect ann.send(Server.history.of_tune(id))[0].number == 503
    ann.send(Server.history.write(commission(ann, melody), "Hello"))
    ann.send(Server.commissions.delete(seen_by(ann, id)))
  })
}

// ## The mark for a message

// Whether each person's list marks their one tune with "Message".
fn marks_for(people: [TestClient]) -> List<Bool> {
  people.map(person => person.open_tab("/").texts(css("main .badge")).has("Message"))
}

test "a message is marked in the other side's list, until that side replies" with test_tabs {
  play(() => {
    (player, ann, id) = set_up_approved()
    badges = css("main .badge")
    send_message(ann, id, "At three, please.")
    expect player.open_tab("/").texts(badges) == ["Approved", "Message"]
    expect ann.open_tab("/").texts(badges) == ["Approved"]
    send_message(player, id, "At three.")
    expect player.open_tab("/").texts(badges) == ["Approved"]
    expect ann.open_tab("/").texts(badges) == ["Approved", "Message"]
  })
}

test "a message is marked until the other side adds a line, which new bells or a limit don't"
    with test_tabs {
  play(() => {
    (player, ann) = set_up_limited_tower()
    (id, both) = (commission(ann, "C4/4 D"), [copy player, copy ann])
    send_message(ann, id, "Please ring it at noon")
    expect marks_for(both) == [true, false]
    revise_to(ann, id, details("C4/4 D", title: "Another"))
    expect marks_for(both) == [true, false]
    approve(ann, id)
    expect marks_for(both) == [true, false]
    set_limit(player, 250)
    expect marks_for(both) == [true, false]
    set_bells(player, "D4 E4 F4 G4")
    expect marks_for(both) == [true, false]

    send_message(player, id, "Noon it is")
    expect marks_for(both) == [false, true]
    set_limit(player, 200)
    expect marks_for(both) == [false, true]
    approve(ann, id)
    expect marks_for(both) == [false, false]

    // Each of those steps did add a line.
    expect ann.send(Server.history.of_tune(id)).size == 9
  })
}

test "one player's answer clears the mark for all, and a request for changes isn't marked"
    with test_tabs {
  play(() => {
    (player, ann) = set_up_tower()
    players = [copy player, invited("pia", :player).0]
    id = commission(ann, two_missing)
    send_message(ann, id, "Keep it cheerful")
    expect marks_for(players) == [true, true]
    send_replacements(player, id, [(1, 62), (5, 67)])
    expect marks_for(players) == [false, false]

    ask_for_changes(ann, id, "Note 2 sounds sad")
    for person in players {
      expect person.open_tab("/").texts(css("main .badge")) == ["Changes asked for"]
    }
  })
}

type Person = ann | admin | pia
type Deed = writes | retitles | approves | asks | proposes | marks_played | moves_bells | sets_limit
type Deeds = List<(Person, Deed)> where it.size <= 8

fn Deed.take_as(self, person: TestClient, id: Str) {
  TuneAndBells { tune: shown, bells } = person.send(Server.tunes.one(id))
  match self {
    :writes => send_message(person, id, "Hello")
    :retitles => {
      title = other_than(shown.details.title, "One", "Two")
      revise_to(person, id, Details { ..shown.details, title })
    }
    :approves => approve(person, id)
    :asks => ask_for_changes(person, id, "Higher, please")
    :proposes => send_replacements(person, id, [])
    :marks_played => mark_as_played(person, id)
    :moves_bells => {
      set_bells(person, if bells == fitting.tower("C5 D5") { "C4 D4" } else { "C5 D5" })
    }
    :sets_limit => set_limit(person, other_than(person.send(Server.tower.limit()), 120, 200))
  }
}

// Ann may have been made a player, and is still her tune's family.
test "the latest message is marked for all but its writer, just until the other side's next line" (
  first_writer: Person,
  deeds: Deeds,
  is_ann_a_player: Bool,
) {
  set_time_limit(120s)
  play(() => {
    (admin, ann) = set_up_limited_tower()
    id = commission(ann, "C4/4 D", day: today)
    if is_ann_a_player { give_role(admin, "ann", :player) }

    people = [copy ann, copy admin, invited("pia", :player).0]
    var waiting: Person? = none
    for (person, deed) in [(first_writer, Deed.writes)] + deeds {
      lines = ann.send(Server.history.of_tune(id)).size
      attempt(() => deed.take_as(people[Int(person)], id))
      if ann.send(Server.history.of_tune(id)).size > lines {
        is_other_side = (person is :ann) != (waiting is some(:ann))
        if is_other_side and deed is not :moves_bells | :sets_limit { waiting = none }
        if deed is :writes { waiting = person }
      }

      expect people.map(it => it.send(Server.tunes.list())[0].has_new_message)
        == Person.all.map(reader => waiting is some(writer) and writer != reader)
    }
  })
}
