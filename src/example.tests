// The example in README.md, step by step. Change the two together.
import test_tabs { becomes_true, css, open_tab }
import server/scenarios { checkpoint }
import ./main { play }
import ./testing/accounts { mailed_code, sign_in_by_form }
import ./testing/screens { approval_on }

test "a new tower gets as far as an approved tune with a replacement" with scenarios, test_tabs {
  play(() => {
    (desk, since) = (open_tab("/"), checkpoint())
    sign_in_by_form(desk, "admin", "a-password")
    for button in ["Bells", "C4", "D4", "E4", "F4", "G4", "Save the bells"] { desk.click(button) }

    desk.click("People")
    desk.type("Their name", "Ann")
    desk.type("Their email", "ann@example.com")
    desk.click("Invite")

    home = open_tab("/reset#{mailed_code("ann", since)}", browser: "ann's")
    home.type("Password", "a-password")
    for button in ["Set password", "Sign in with it"] { home.click(button) }
    sign_in_by_form(home, "ann", "a-password")

    home.click("Commission a tune")
    home.type("Title", "Our song")
    home.type("Day to play it", "2027-06-12")
    home.type("Melody", "D4 E4 F#4 G4 A4 G#4 A4 -")
    expect home.texts(css(".summary"))
      == ["Every note moves down 2 semitones. Of its 7 notes, 1 has no bell."]
    home.click("Send it to the player")

    for link in ["Tunes", "Our song"] { desk.click(link) }
    expect desk.texts(css(".missing .number")) == ["6"]
    expect desk.texts(css(".changes option[value='65']")) == ["F4, down 1 semitone"]
    desk.type("Bell for note 6", "65")
    desk.click("Send to the family")

    expect becomes_true(15s, () => home.is_visible("Approve"))
    for button in ["Hear the bells", "Approve"] { home.click(button) }
    expect approval_on(home) == "Approval no. 1"
    expect home.texts(css(".sheet span")) == ["C4", "D4", "E4", "F4", "G4", "F4", "G4"]
  })
}
