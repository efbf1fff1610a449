// Each of these plays a scene twice, changing only what happens to Ann's tune, and fails if Bo or a
// visitor is then sent anything different.
import calls { Edit, Seen }
import server/scenarios { Reply, TestClient, anonymous }
import server/two_worlds
import ./arranging
import ./commissions
import ./history
import ./main { play }
import ./tunes { Version }
import ./testing/accounts { invited_family, signed_in }
import ./testing/samples { details, melody }
import ./testing/set_ups { set_up_limited_tower, set_up_ready, set_up_tune }
import ./testing/steps {
  approve, commission, look_at, seen_by, send_replacements, set_bells, set_limit,
}

with scenarios

// two_worlds changes one input at a time, so it wouldn't guess an id along with its revision or its
// details. This tries every write with the right guess among the wrong ones.
fn pry_into(outsider: TestClient, id: Str) {
  for title in ["Our song", "Another"] {
    guess = Edit.of(details(melody, title), details("C4"))
    _ = outsider.post_call(Server.commissions.revise(id, guess))
  }

  for revision in 1..=4 {
    seen = Seen.of(Version { id, revision })
    _ = outsider.post_call(Server.commissions.approve(seen))
    _ = outsider.post_call(Server.commissions.ask_for_changes(seen, "Higher"))
    _ = outsider.post_call(Server.commissions.delete(seen))
    _ = outsider.post_call(Server.arranging.propose(seen, Map()))
    _ = outsider.post_call(Server.arranging.fit_again(seen))
    _ = outsider.post_call(Server.arranging.mark_played(seen))
  }
}

test "nothing that a family reads depends on another family's tune" {
  set_time_limit(5m)
  two_worlds.run(play, worlds => {
    (ann, bo) = (invited_family("ann"), invited_family("bo"))
    _ = worlds.secretly(owner: ann, outsiders: [bo, anonymous()], () => {
      ann.post_call(Server.commissions.add(details("C4 D4", title: "Our secret")))
    })
  })
}

test "nor on what the player writes to that family, or chooses for it" {
  set_time_limit(5m)
  two_worlds.run(play, worlds => {
    ((player, _, id), bo, visitor) = (set_up_tune(), invited_family("bo"), anonymous())
    _ = commission(bo, melody)
    _ = worlds.secretly(owner: player, outsiders: [bo, visitor], () => {
      send_replacements(player, id, [(1, 62), (5, 60)])
      player.post_call(Server.history.write(id, "Between us"))
    })

    for outsider in [bo, visitor] { pry_into(outsider, id) }
  })
}

type FamilyStep = edits | approves | asks_for_changes | deletes

fn FamilyStep.take_on(self, family: TestClient, id: Str) -> Reply {
  seen = seen_by(family, id)
  match self {
    :edits => family.post_call(
      Server.commissions.revise(id, Edit.of(details(melody), details(melody, title: "Another")))
    )
    :approves => family.post_call(Server.commissions.approve(seen))
    :asks_for_changes => family.post_call(Server.commissions.ask_for_changes(seen, "Higher"))
    :deletes => family.post_call(Server.commissions.delete(seen))
  }
}

test "a family can't tell that another has edited, approved, asked for changes or deleted" {
  set_time_limit(5m)
  step = FamilyStep.all[each(0..4)]
  two_worlds.run(play, worlds => {
    ((_, ann, id), bo, visitor) = (set_up_ready(), invited_family("bo"), anonymous())
    _ = commission(bo, melody)
    approve(bo, commission(bo, "C4"))
    _ = worlds.secretly(owner: ann, outsiders: [bo, visitor], () => step.take_on(ann, id))
    for outsider in [bo, visitor] { pry_into(outsider, id) }
  })
}

// Ann's tune is fitted again between Bo's two, and loses its approval. The gap between the ids of
// Bo's lines once gave that away.
test "a change of bells doesn't tell a family what other tunes it touched" {
  set_time_limit(5m)
  two_worlds.run(play, worlds => {
    (player, ann, bo) = (signed_in("admin"), invited_family("ann"), invited_family("bo"))
    set_bells(player, "C4 D4 E4 F4 G4")
    _ = commission(bo, "C4 D4")
    _ = worlds.secretly(owner: ann, outsiders: [bo, anonymous()], () => {
      id = commission(ann, "C4 D4")
      ann.post_call(Server.commissions.approve(seen_by(ann, id)))
    })

    last = commission(bo, "C4 D4")
    set_bells(player, "C5 D5")
    expect look_at(bo, last).arrangement.shift == 12
  })
}

test "a new limit doesn't tell a family what other tunes it touched" {
  set_time_limit(5m)
  two_worlds.run(play, worlds => {
    ((player, ann), bo) = (set_up_limited_tower(), invited_family("bo"))
    _ = commission(bo, "C4/4 D4")
    _ = worlds.secretly(owner: ann, outsiders: [bo, anonymous()], () => {
      id = commission(ann, "C4/4 D4")
      ann.post_call(Server.commissions.approve(seen_by(ann, id)))
    })

    last = commission(bo, "C4/4 D4")
    set_limit(player, 120)
    expect look_at(bo, last).slowed_to == 30
  })
}
