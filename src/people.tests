import test_tabs { css, open_tab }
import server/scenarios { anonymous, checkpoint }
import ./account
import ./main { play }
import ./people
import ./reset
import ./tunes
import ./testing/accounts { id_of, invited, mailed_code, sign_in_by_form, signed_in }

test "an admin invites someone as a player, demotes them, and disables them"
    with scenarios, test_tabs {
  play(() => {
    (office, since) = (signed_in("admin").open_tab("/account"), checkpoint())
    office.click("People")
    office.type("Their name", "ann")
    office.type("Their email", "ann@example.com")
    office.type("Their role", "player")
    office.click("Invite")
    anonymous().send(Server.reset.set_password(mailed_code("ann", since), "a-password"))

    ann = signed_in("ann")
    expect ann.send(Server.people.list()).size == 2
    office.click("Make ann@example.com family")
    expect ann.send(Server.people.list()) fails e and e.kind is :forbidden
    office.click("Disable ann@example.com")
    expect ann.send(Server.people.list()) fails e and e.kind is :signed_out
  })
}

test "a player invites a family, whose link works once, and it commissions a tune"
    with scenarios, test_tabs {
  play(() => {
    office = invited("pia", :player).0.open_tab("/people")
    since = checkpoint()
    office.type("Their name", "Cy")
    office.type("Their email", "cy@example.com")
    office.click("Invite")
    code = mailed_code("cy", since)

    home = open_tab("/reset#{code}", browser: "cy's")
    home.type("Password", "a-password")
    home.click("Set password")
    home.click("Sign in with it")
    sign_in_by_form(home, "cy", "a-password")
    home.click("Commission a tune")
    home.click("Ode to Joy")
    home.type("Day to play it", "2027-06-12")
    home.click("Send it to the player")
    expect signed_in("pia").send(Server.tunes.list()).map(it => "{it.family}: {it.title}")
      == ["Cy: Ode to Joy"]

    expect anonymous().send(Server.reset.set_password(code, "another-password")) fails e
      and e.kind is :invalid
    expect signed_in("cy").send(Server.account.my_name()) == "Cy"
  })
}

test "deleting someone who hasn't accepted ends their link, and frees their address"
    with scenarios, test_tabs {
  play(() => {
    (admin, since) = (signed_in("admin"), checkpoint())
    admin.send(Server.people.invite("Cy", "cy@example.com", :family))
    code = mailed_code("cy", since)
    office = admin.open_tab("/people")
    office.click("Delete cy@example.com")
    expect office.texts(css(".list small")) == ["admin"]

    home = open_tab("/reset#{code}", browser: "cy's")
    home.type("Password", "a-password")
    home.click("Set password")
    expect home.is_visible("This link has been used or has expired.")

    (cy, _) = invited("cy")
    expect cy.send(Server.account.my_name()) == "cy"
  })
}

test "a player can't give a role, or change their equals or an admin" with scenarios {
  play(() => {
    ((ann, _), _) = (invited("ann", :player), invited("bo", :player))
    inviting = Server.people.invite("cy", "cy@example.com", :player)
    expect ann.send(inviting) fails e and e.kind is :forbidden
    for person in ann.send(Server.people.list()) {
      expect ann.send(Server.people.set_disabled(person.id, true)) fails e and e.kind is :forbidden
    }
  })
}

test "an admin can disable another, even the first, but not themselves" with scenarios {
  play(() => {
    ((ann, ann_id), first) = (invited("ann", :admin), signed_in("admin"))
    ann.send(Server.people.set_disabled(id_of(ann, "admin"), true))
    expect first.send(Server.people.list()) fails e and e.kind is :signed_out
    expect ann.send(Server.people.set_disabled(ann_id, true)) fails e and e.kind is :forbidden
  })
}
