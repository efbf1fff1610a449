// Scenes get their users from `invited_family` and `signed_in`, and from people.tests.
import test_tabs { BrowserTab, css, open_tab }
import server/scenarios {
  Checkpoint, Reply, TestClient, anonymous, as_user, becomes_true, checkpoint, last_as_reply,
  stored_rows, wait,
}
import ./main { play }
import ./people { invited }
import ./reset

// `Server.FILE.NAME(…)` makes the call that the page would. A client's `send` sends it and returns
// the result, or fails as it would on the page. `post_call` returns the whole reply.
pub fn invited_family(name: Str) -> TestClient { invited(name).0 }

fn post_join(name: Str, code: Text?) -> Reply {
  anonymous().post_call(Server.account.join(name, "{name}@example.com", "a-password", code))
}

// Returns the code that ends the link in the newest mail to them.
pub fn mailed_code(name: Str, since: Checkpoint) -> Text {
  to_them: Text = "MAIL {name.lower_ascii()}@example.com"
  expect becomes_true(20s, () => not since.outgoing_calls(to_them).is_empty())
  line = copy last_as_reply(since.outgoing_calls(to_them)).body.lines()[0]
  Text(line.cut('#').1 else panic("the mail has no link"))
}

// The settings in `play` add an admin, who is `signed_in("admin")`.
pub fn signed_in(name: Str) -> TestClient {
  signing_in = Server.account.sign_in("{name}@example.com", "a-password")
  as_user(name).with_login(anonymous().post_call(signing_in))
}

pub fn sign_in_by_form(tab: BrowserTab, name: Str, password: Str) {
  tab.type("Email", "{name}@example.com")
  tab.type("Password", password)
  tab.click("Sign in")
}

test "signing in takes the right password, which its owner can change" with scenarios, test_tabs {
  play(() => {
    (_, tab) = (invited_family("ann"), open_tab("/"))
    sign_in_by_form(tab, "ann", "a-wrong-one")
    expect tab.is_visible("Those details don't match an account.")
    sign_in_by_form(tab, "ann", "a-password")
    tab.visit("/account")
    tab.type("Current password", "a-password")
    tab.type("New password", "another-password")
    tab.click("Change password")
    expect tab.is_visible("Your password has been changed.")
  })
}

test "someone who asks to join has no account to sign in to" with scenarios {
  play(() => {
    // This is written out, so that it fails if a field is renamed.
    request = `{"name":"Bo","email":"bo@example.com","password":"a-password","code":""}`
    reply = anonymous().post("/_calls/account/join", request)
    expect reply.status() == 403 and reply.text_at("message") == "You need an invitation to join."
    expect anonymous().send(Server.account.sign_in("bo@example.com", "a-password")) fails _
  })
}

test "a visitor is told to ask for an invitation, and can't join" with scenarios, test_tabs {
  play(() => {
    (admin, tab) = (signed_in("admin"), open_tab("/"))
    (saved, since) = (stored_rows(), checkpoint())
    for code in [none, some(Text("123456"))] {
      expect post_join("cy", code).contains("You need an invitation to join.")
    }

    expect stored_rows() == saved
    anonymous().send(Server.reset.send_link("cy@example.com"))
    wait(1m)
    expect since.outgoing_calls("MAIL").is_empty()
    expect admin.send(Server.people.list()).map(it => copy it.email) == ["admin@example.com"]

    expect not tab.is_visible("Create an account")
    expect tab.is_visible("New here? Ask the carillon player for an invitation.")
    expect admin.open_tab("/").texts(css(".empty"))
      == ["No commissions yet. Invite a family under People."]
  })
}

test "people can change their name, but not to a blank" with scenarios, test_tabs {
  play(() => {
    admin = signed_in("admin")
    tab = admin.open_tab("/account")
    tab.type("Your name", "Pia Klok")
    tab.click("Save name")
    expect admin.send(Server.account.my_name()) == "Pia Klok"
    expect admin.send(Server.account.rename(Edit.of("Pia Klok", " "))) fails e
      and e.kind is :invalid
  })
}
