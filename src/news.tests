import test_tabs { css }
import server/scenarios { checkpoint, last_as_reply, wait }
import ./main { play }
import ./testing/samples { details, melody }
import ./testing/set_ups { set_up_limited_tower, set_up_ready, set_up_tune, set_up_two_days }
import ./testing/steps {
  approve, commission, look_at, revise_to, send_message, send_replacements, set_bells, set_limit,
}

with scenarios

// Returns the words of the one mail that Ann gets from this, or "no mail".
fn mail_after(step: fn()) -> Text {
  since = checkpoint()
  step()
  wait(30s)
  sent = since.outgoing_calls("MAIL ann@example.com")
  expect sent.size <= 1
  if sent.is_empty() { "no mail" } else { last_as_reply(sent).body.words().list().join(" ") }
}

test "a family is mailed when a tune needs it, and not about its own steps" {
  play(() => {
    (player, ann, id) = set_up_tune()
    link = "https://app.example/tunes/{id}"
    expect mail_after(() => send_replacements(player, id, [(1, 62)])) == "no mail"
    expect mail_after(() => send_replacements(player, id, [(1, 62), (5, 62)]))
      == "Your tune is ready for you to approve. {link}"
    expect mail_after(() => send_message(player, id, "A secret"))
      == "The carillon player has written to you. {link}"

    expect mail_after(() => {
      approve(ann, id)
      send_message(ann, id, "Thanks")
      revise_to(ann, id, details(melody, title: "Another"))
      approve(ann, id)
      set_bells(player, "C4 D4 E4 G4")
    }) == "no mail"

    expect mail_after(() => set_bells(player, "C4 D4 E4"))
      == "Your tune has changed, and needs your approval again. {link}"
  })
}

test "new bells cancel an approval whatever its day, but mail only if that hasn't passed"
    with test_tabs {
  play(() => {
    (player, ann, ours, later) = set_up_two_days()
    wait(96h)
    expect mail_after(() => set_bells(player, "C4 D4 E4 G4"))
      == "Your tune has changed, and needs your approval again. https://app.example/tunes/{later}"

    for id in [ours, later] {
      expect look_at(ann, id).stage is :needs_replacements
      tab = ann.open_tab("/tunes/{id}")
      expect tab.texts(css(".missing .number")) == ["4"]
      expect tab.texts(css(".what"))[0]
        == "Admin changed the tower's bells, which canceled the approval"
    }

    // Nor is it mailed when the bell comes back. The player's own steps still are.
    expect mail_after(() => set_bells(player, "C4 D4 E4 F4 G4"))
      == "Your tune is ready for you to approve. https://app.example/tunes/{later}"
    expect look_at(ann, ours).stage is :ready
    expect mail_after(() => send_message(player, ours, "Sorry"))
      == "The carillon player has written to you. https://app.example/tunes/{ours}"
  })
}

// A scene starts just after 09:00 UTC on 1 March, and 28 February is over everywhere at 12:00.
test "new bells mail a family until its tune's day is over everywhere" {
  play(() => {
    (player, ann, id) = set_up_ready()
    revise_to(ann, id, details(melody, day: "2027-02-28"))
    approve(ann, id)
    (waited, mail) = each(
      (
        175m,
        Text(
          "Your tune has changed, and needs your approval again. https://app.example/tunes/{id}"
        ),
      ),
      (180m, Text("no mail")),
    )

    wait(waited)
    expect mail_after(() => set_bells(player, "C4 D4 E4")) == mail
  })
}

test "a new limit mails a family only if it cancels the approval of a tune whose day hasn't passed" {
  play(() => {
    (player, ann) = set_up_limited_tower()
    [past, later, _] = ["2027-03-02", "2027-06-12", "2027-06-13"].map(
      day => commission(ann, "C4/4 D", day: day)
    ) else panic("there are three")
    for id in [past, later] { approve(ann, id) }
    wait(96h)
    expect mail_after(() => set_limit(player, 203)) == "no mail"
    expect mail_after(() => set_limit(player, 300))
      == "Your tune has changed, and needs your approval again. https://app.example/tunes/{later}"
    expect look_at(ann, past).stage is :ready
    expect mail_after(() => set_limit(player, none)) == "no mail"
  })
}
