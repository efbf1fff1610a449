import test_tabs { css, open_tab }
import server/scenarios { Reply, anonymous, checkpoint, stored_rows, wait }
import ./main { play }
import ./people
import ./reset
import ./testing/accounts { invited_family, sign_in_by_form, signed_in }

fn post_join(name: Str, code: Text?) -> Reply {
  anonymous().post_call(Server.account.join(name, "{name}@example.com", "a-password", code))
}

test "signing in takes the right password, which its owner can change" with scenarios, test_tabs {
  play(() => {
    (_, tab) = (invited_family("ann"), open_tab("/"))
    sign_in_by_form(tab, "ann", "a-wrong-one")
    expect tab.is_visible("Those details don't match an account.")
    sign_in_by_form(tab, "ann", "a-password")
    tab.visit("/account")
    tab.type("Current password", "a-password")
    tab.type("New password", "another-password")
    tab.click("Change password")
    expect tab.is_visible("Your password has been changed.")
  })
}

test "someone who asks to join has no account to sign in to" with scenarios {
  play(() => {
    // This is written out, so that it fails if a field is renamed.
    request = `{"name":"Bo","email":"bo@example.com","password":"a-password","code":""}`
    reply = anonymous().post("/_calls/account/join", request)
    expect reply.status() == 403 and reply.text_at("message") == "You need an invitation to join."
    expect anonymous().send(Server.account.sign_in("bo@example.com", "a-password")) fails _
  })
}

test "a visitor is told to ask for an invitation, and can't join" with scenarios, test_tabs {
  play(() => {
    (admin, tab) = (signed_in("admin"), open_tab("/"))
    (saved, since) = (stored_rows(), checkpoint())
    for code in [none, some(Text("123456"))] {
      expect post_join("cy", code).contains("You need an invitation to join.")
    }

    expect stored_rows() == saved
    anonymous().send(Server.reset.send_link("cy@example.com"))
    wait(1m)
    expect since.outgoing_calls("MAIL").is_empty()
    expect admin.send(Server.people.list()).map(it => copy it.email) == ["admin@example.com"]

    expect not tab.is_visible("Create an account")
    expect tab.is_visible("New here? Ask the carillon player for an invitation.")
    expect admin.open_tab("/").texts(css(".empty"))
      == ["No commissions yet. Invite a family under People."]
  })
}

test "people can change their name, but not to a blank" with scenarios, test_tabs {
  play(() => {
    admin = signed_in("admin")
    tab = admin.open_tab("/account")
    tab.type("Your name", "Pia Klok")
    tab.click("Save name")
    expect admin.send(Server.account.my_name()) == "Pia Klok"
    expect admin.send(Server.account.rename(Edit.of("Pia Klok", " "))) fails e
      and e.kind is :invalid
  })
}
