import calls { Edit, Seen }
import server/access_test { Customer }
import server/request_search
import server/scenarios { anonymous }
import server/two_worlds
import ../share/fitting
import ./arranging
import ./commissions
import ./main { play }
import ./people
import ./tower
import ./tune { Details }
import ./tunes { Version }
import ./testing/accounts { give_role, invited, invited_family, signed_in }
import ./testing/samples { details, melody, today }
import ./testing/set_ups { set_up_tune }
import ./testing/steps {
  approve, ask_for_changes, commission, fit_it_again, look_at, mark_as_played, send_replacements,
  set_bells, set_limit,
}

// This finds each export by itself, and fails if a family can see or change what's another's, or
// use what's only for players.
test "each route keeps users apart" with scenarios {
  set_time_limit(5m)
  access_test.run(play, set_up_users, [
    :shared("/_calls/account/join"),
    :shared("/_calls/reset/*"),
    :shared("/_calls/tower/bells"),
    :shared("/_calls/tower/limit"),
  ])
}

test "no request breaks a rule, panics or gets a 500" (seed: request_search.Seed) with scenarios {
  set_time_limit(5m)
  request_search.run(play, seed, set_up_for_search)
}

test "a player who is made a family again can't see other families' tunes" with scenarios {
  play(() => {
    ((admin, _, id), (pia, pia_id)) = (set_up_tune(), invited("pia", :player))
    expect pia.send(Server.tunes.list()).size == 1
    admin.send(Server.people.set_role(pia_id, :family))
    expect pia.send(Server.tunes.list()).is_empty()
    expect pia.send(Server.tunes.one(id)) fails e and e.kind is :not_found
  })
}

// This plays a scene twice, changing only a secret, and fails if any route then sends an outsider
// something different.
test "only a player can tell what a member's email address is" with scenarios {
  set_time_limit(5m)
  two_worlds.run(play, worlds => {
    (admin, (bo, _)) = (signed_in("admin"), invited("bo"))
    _ = worlds.secretly_either(
      owner: admin,
      outsiders: [bo, anonymous()],
      () => admin.post_call(Server.people.invite("Ann", "ann@example.com", :family)),
      () => admin.post_call(Server.people.invite("Ann", "amy@example.com", :family)),
    )

    // two_worlds can't make up the arguments for these.
    proposal = Server.arranging.propose(Seen.of(Version { id: "1", revision: 1 }), Map())
    for outsider in [bo, anonymous()] {
      _ = outsider.post_call(proposal)
      _ = outsider.post_call(Server.commissions.add(details("C4")))
      _ = outsider.post_call(Server.commissions.revise("1", Edit.of(details("C4"), details("D4"))))
      _ = outsider.post_call(Server.tower.save_bells(Edit.of(Set(), fitting.tower("C4"))))
    }
  })
}

// List what a lower role may use after `except`, so that a route that's added later is refused too.
const only_for_admins = """
  /_calls/people/* except /_calls/people/list /_calls/people/invite /_calls/people/withdraw
  /_calls/people/set_disabled
  """

// This is called for each of two families, on one server.
fn set_up_users(name: Str) -> Customer {
  (user, signed_out, admin) =
    (invited_family(name), invited_family("old-{name}"), signed_in("admin"))
  expect signed_out.post("/_calls/sign_out", "").status() == 204
  ((clerk, _), (leaver, leaver_id)) =
    (invited("clerk-{name}", :player), invited("left-{name}", :player))
  set_bells(admin, "C4 D4 E4 F4 G4")
  _ = admin.send(Server.tower.approvals_at_risk_from_limit(120))
  barred = Details { ..details(melody, title: "Song of {name}"), beats_in_bar: 8 }
  id = user.send(Server.commissions.add(barred))
  send_replacements(admin, id, [(1, 62), (5, 60)])
  Customer {
    people: [user],
    staff: [copy admin, copy clerk],  // They may see every user's data.
    staff_only: [
      "/_calls/people/*", "/_calls/tower/save_bells", "/_calls/tower/approvals_at_risk",
      "/_calls/tower/save_limit", "/_calls/tower/approvals_at_risk_from_limit",
      "/_calls/arranging/*",
    ],
    refused: [(signed_out, "/_calls/account/my_name"), (clerk, only_for_admins)],
    leavers: [(leaver, admin.new_call(Server.people.set_disabled(leaver_id, true)))],
  }
}

// Chance seldom gets a tune as far as its last steps, so this takes each of them once. It changes
// the bells under the other family's tunes, which the test of keeping users apart would take for a
// leak.
fn set_up_for_search(name: Str) -> Customer {
  customer = set_up_users(name)
  (family, admin) = (customer.people[0], customer.staff[0])
  [played, due] = ["Played", "Due"].map(title => {
    id = commission(family, "C4 D4 E4 F4 G4 C7", title: "{title} song of {name}", day: today)
    ask_for_changes(family, id, "Lower, please")
    send_replacements(admin, id, [(5, 60)])
    approve(family, id)
    id
  }) else panic("there are two")

  set_bells(admin, "C4 D4 E4 F4 G4 C7")
  fit_it_again(admin, played)
  approve(family, played)
  mark_as_played(admin, played)

  // A change of bells can only be replayed from the list that it began with, so this ends on that.
  set_bells(admin, "C4 D4 E4 F4 G4 A4 C7")
  set_bells(admin, "C4 D4 E4 F4 G4 C7")

  // The same goes for the limit, which slows this tune and so cancels its approval.
  approve(family, commission(family, "C4/4 D4", title: "Quick song of {name}"))
  set_limit(admin, 200)
  set_limit(admin, none)

  // This one is left for the search, which can take either step with it.
  expect look_at(admin, due).has_better_fit and look_at(admin, due).can_be_marked_played

  admin.send(Server.people.invite("Spare", "spare-{name}@example.com", :family))
  give_role(admin, "spare-{name}", :player)
  customer
}
