import server/scenarios { checkpoint, last_as_reply, wait }
import ./arranging { approve, melody, send_replacements, set_up }
import ./commissions { details, revise_to }
import ./main { play }
import ./tower { set_bells }
import ./history

with scenarios

// Returns the words of the one mail that Ann gets from this, or "no mail".
fn mail_after(step: fn()) -> Text {
  since = checkpoint()
  step()
  wait(30s)
  sent = since.outgoing_calls("MAIL ann@example.com")
  expect sent.size <= 1
  if sent.is_empty() { "no mail" } else { last_as_reply(sent).body.words().list().join(" ") }
}

test "a family is mailed when a tune needs it, and not about its own steps" {
  play(() => {
    (player, ann, id) = set_up()
    link = "https://app.example/tunes/{id}"
    expect mail_after(() => send_replacements(player, id, [(1, 62)])) == "no mail"
    expect mail_after(() => send_replacements(player, id, [(1, 62), (5, 62)]))
      == "Your tune is ready for you to approve. {link}"
    expect mail_after(() => player.send(Server.history.write(id, "A secret")))
      == "The carillon player has written to you. {link}"

    expect mail_after(() => {
      approve(ann, id)
      ann.send(Server.history.write(id, "Thanks"))
      revise_to(ann, id, details(melody, title: "Another"))
      approve(ann, id)
      set_bells(player, "C4 D4 E4 G4")
    }) == "no mail"

    expect mail_after(() => set_bells(player, "C4 D4 E4"))
      == "Your tune has changed, and needs your approval again. {link}"
  })
}
