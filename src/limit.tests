// The limit on how fast the tower rings, and what it does to the tunes.
import calls { Edit }
import tasks
import test_tabs { becomes_true, css }
import server/scenarios { TestClient, anonymous, kill, start }
import ../share/ringing { Limit }
import ./commissions
import ./history
import ./main { play }
import ./tower
import ./tune { Details }
import ./tunes
import ./testing/accounts { invited, invited_family, signed_in }
import ./testing/samples { bridal, details, short_and_long, today }
import ./testing/screens { rhythm_on, save_limit_on }
import ./testing/set_ups { set_up_limited_tower }
import ./testing/steps {
  approve, ask_for_changes, commission, look_at, mark_as_played, revise_to, seen_by,
  send_replacements, set_bells, set_limit,
}

with scenarios

// ## Setting it

test "the limit starts blank, and a player sets it and clears it for a family to see"
    with test_tabs {
  play(() => {
    (desk, family) =
      (invited("pia", :player).0.open_tab("/bells"), invited_family("ann").open_tab("/bells"))
    expect desk.value("Fastest ringing") == ""
    expect family.texts(css(".limit > *")) == ["Fastest ringing", "There's no limit."]
    expect family.count(css("main input")) == 0

    for (typed, shown) in [
      ("120", "120 strikes"), ("1440", "1,440 strikes"), ("", "no limit"),
      ("1,440", "1,440 strikes"),
    ] {
      save_limit_on(desk, typed)
      expect not desk.is_visible("Not saved yet")
      family.reload()
      expect family.has_text(css(".limit p"), shown)
    }
  })
}

test "a wrong limit is refused, and so is a family's, and the saved one outlasts a restart"
    with test_tabs {
  play(() => {
    (player, ann) = set_up_limited_tower()
    desk = player.open_tab("/bells")
    out_of_range = "Enter from 120 to 1,440 strikes a minute, as a whole number, or leave it blank."
    for (typed, refusal) in [
      ("119", out_of_range), ("1441", out_of_range), ("1,441", out_of_range), ("0", out_of_range),
      ("200.5", "Enter a whole number."), ("fast", "Enter a whole number."),
    ] {
      save_limit_on(desk, typed)
      expect desk.texts(css(".field-error")) == [refusal]
    }

    for (number, refusal) in [
      ("119", out_of_range),
      ("1441", out_of_range),
      ("200.5", "must be a whole number"),
    ] {
      reply =
        player.post("/_calls/tower/save_limit", "\{\"change\":\{\"was\":200,\"now\":{number}}}")
      expect reply.status() == 400 and reply.text_at("message").ends_with(refusal)
    }

    for limit in [some(Limit(300)), Limit(200), none] {
      saving = Server.tower.save_limit(Edit.of(some(Limit(200)), limit))
      expect ann.send(saving) fails e and e.kind is :forbidden
    }

    expect anonymous().send(Server.tower.limit()) fails e and e.kind is :signed_out
    expect ann.send(Server.tower.limit()) == 200
    kill()
    start([])
    expect ann.send(Server.tower.limit()) == 200
  })
}

test "two players set the limit at once, and the second is asked which to keep" with test_tabs {
  play(() => {
    admin = signed_in("admin")
    (first, second) = (admin.open_tab("/bells"), invited("pia", :player).0.open_tab("/bells"))
    second.type("Fastest ringing", "400")
    save_limit_on(first, "300")
    second.click("Save the limit")
    expect admin.send(Server.tower.limit()) == 300
    second.click("Keep mine")
    second.click("Save the limit")
    expect admin.send(Server.tower.limit()) == 400
  })
}

// ## The tempo that's shown

test "a quick tune is slowed, and speeds up with the limit as far as its typed tempo"
    with test_tabs {
  play(() => {
    (player, ann) = set_up_limited_tower()
    id = ann.send(Server.commissions.add(bridal))
    for (limit, tempo, length) in [
      (some(Limit(200)), "50 beats a minute, slowed from 100 for the bells", "0:05"),
      (Limit(250), "62 beats a minute, slowed from 100 for the bells", "0:04"),
      (Limit(400), "100 beats a minute", "0:03"),
      (Limit(120), "30 beats a minute, slowed from 100 for the bells", "0:08"),
      (none, "100 beats a minute", "0:03"),
    ] {
      set_limit(player, limit)
      tab = ann.open_tab("/tunes/{id}")
      expect rhythm_on(tab) == "Tempo {tempo} · 2 beats in a bar · Length {length}"
      expect player.open_tab("/").texts(css("tbody td:nth-child(4)")) == [length]

      tab.click("Edit")
      expect tab.value("Tempo") == "100"
      expect tab.texts(css(".rhythm")) == ["Tempo {tempo} · 2 beats in a bar · Length {length}"]
    }
  })
}

test "an edited tune is slowed by its new melody and its new tempo" with test_tabs {
  play(() => {
    (_, ann) = set_up_limited_tower()
    id = commission(ann, "C4")
    for (typed, said) in [
      ("C4/4 R/2. D/4 R/2. E/4", "200 beats a minute, slowed from 360 for the bells"),
      ("C4/3 D/3 E/3", "66 beats a minute, slowed from 360 for the bells"),
      ("C4 D/4", "200 beats a minute, slowed from 360 for the bells"),
      ("R/4 C4/4", "360 beats a minute"),
    ] {
      revise_to(ann, id, Details { ..details(typed), tempo: 360 })
      expect rhythm_on(ann.open_tab("/tunes/{id}")) == "Tempo {said} · Length 0:01"
    }

    revise_to(ann, id, details("C4/4 D"))
    expect look_at(ann, id).slowed_to == 50
    revise_to(ann, id, Details { ..details("C4/4 D"), tempo: 40 })
    expect rhythm_on(ann.open_tab("/tunes/{id}")) == "Tempo 40 beats a minute · Length 0:02"
  })
}

test "the preview is slowed, and follows both the typed tempo and the limit" with test_tabs {
  play(() => {
    (player, ann) = set_up_limited_tower()
    set_limit(player, 300)
    tab = ann.open_tab("/commission")
    tab.click("Wedding March")
    expect tab.value("Tempo") == "140"
    expect tab.texts(css(".rhythm"))
      == ["Tempo 75 beats a minute, slowed from 140 for the bells · 4 beats in a bar · Length 0:26"]

    tab.type("Tempo", "60")
    expect tab.texts(css(".rhythm")) == ["Tempo 60 beats a minute · 4 beats in a bar · Length 0:32"]
    set_limit(player, 200)
    expect becomes_true(
      15s,
      () => tab.has_text(css(".rhythm"), "Tempo 50 beats a minute, slowed from 60"),
    )
    expect tab.value("Tempo") == "60"
  })
}

// ## Approved and played tunes

// Returns the player, Ann, and her tune for today, which is slowed from 100 to 50.
fn set_up_slowed() -> (TestClient, TestClient, Text) {
  (player, ann) = set_up_limited_tower()
  (player, ann, commission(ann, "C4/4 D", day: today))
}

test "a limit cancels an approval just if it changes the tempo, up or down" with test_tabs {
  play(() => {
    (player, ann, id) = set_up_slowed()
    unslowed = commission(ann, "C4 D")
    for approved in [id, unslowed] { approve(ann, approved) }
    (slowed_before, unslowed_before) = (look_at(ann, id), look_at(ann, unslowed))
    set_limit(player, 203)
    expect look_at(ann, id) == slowed_before

    set_limit(player, each(some(Limit(199)), Limit(204), none))
    expect look_at(ann, id).stage is :ready and look_at(ann, unslowed) == unslowed_before
    expect ann.open_tab("/tunes/{id}").texts(css(".what"))[0]
      == "Admin changed the fastest ringing, and with it the tempo, which canceled the approval"
    expect ann.send(Server.history.of_tune(unslowed)).size == 2

    set_limit(player, 200)
    expect look_at(ann, id).stage is :ready
  })
}

test "the player is warned of the approvals that a limit would cancel, and of no others"
    with test_tabs {
  play(() => {
    (player, ann, due) = set_up_slowed()
    approve(ann, due)
    approve(ann, commission(ann, "C4/2 D", title: "Later"))
    approve(ann, commission(ann, "C4 D", title: "Unharmed"))
    _ = commission(ann, "C4/4 D", title: "Not approved")
    desk = player.open_tab("/bells")
    for harmless in ["200", "203", "119", "fast"] {
      desk.type("Fastest ringing", harmless)
      expect desk.count(css(".alert")) == 0
    }

    desk.type("Fastest ringing", "")
    expect desk.texts(css(".alert a")) == ["Our song"] and desk.count(css(".alert p")) == 1
    expect desk.attribute(css(".alert a"), "href") == "/tunes/{due}"
    desk.type("Fastest ringing", "150")
    expect desk.texts(css(".alert p"))[1..]
      == ["Saving will cancel the approval of “Later”, since the tempo would change."]

    desk.click("Save the limit")
    expect desk.count(css(".alert")) == 0
    expect ann.send(Server.tunes.list())
        .filter(it => it.stage is :approved)
        .map(it => copy it.title)
      == ["Unharmed"]
    expect ann.send(Server.tower.approvals_at_risk_from_limit(none)) fails e
      and e.kind is :forbidden
  })
}

test "a tune whose approval a limit cancels is fitted to the bells as they are now" {
  play(() => {
    (player, ann) = set_up_limited_tower()
    id = commission(ann, short_and_long)
    send_replacements(player, id, [(2, 62)])
    approve(ann, id)
    set_limit(player, 300)
    expect look_at(ann, id).stage is :ready
      and look_at(ann, id).arrangement.struck() == [60, 67, 62]

    approve(ann, id)
    set_bells(player, "C4 C#4 D4 E4 F4 G4")
    set_limit(player, 301)
    expect look_at(ann, id).has_better_fit
    set_limit(player, 200)
    expect look_at(ann, id).stage is :ready
      and look_at(ann, id).arrangement.struck() == [60, 67, 61]
  })
}

test "a limit that cancels an approval can move the tune, if the tower has gained bells since" {
  play(() => {
    (player, ann) = set_up_limited_tower()
    id = commission(ann, short_and_long)
    send_replacements(player, id, [(2, 62)])
    approve(ann, id)
    set_bells(player, "C4 D4 Eb4 E4 F4 G4 G#4 A4")
    expect look_at(ann, id).stage is :approved and look_at(ann, id).slowed_to == 50

    set_limit(player, 250)
    tune = look_at(ann, id)
    expect tune.stage is :ready and tune.slowed_to == 62
    expect tune.arrangement.shift == 2 and tune.arrangement.replacements.is_empty()
    expect tune.arrangement.struck() == [62, 69, 63]
  })
}

test "a family can't approve a tempo that it wasn't shown" {
  play(() => {
    (player, ann, id) = set_up_slowed()
    seen = seen_by(ann, id)
    set_limit(player, each(some(Limit(120)), none))
    expect ann.send(Server.commissions.approve(seen)) fails e and e.code == "changed_elsewhere"
    approve(ann, id)
  })
}

test "a played tune keeps the tempo that it had, whatever the limit becomes" with test_tabs {
  play(() => {
    (player, ann, slowed) = set_up_slowed()
    unslowed = commission(ann, "C4/2 D", day: today)
    for id in [slowed, unslowed] {
      approve(ann, id)
      mark_as_played(player, id)
    }

    set_limit(player, each(some(Limit(120)), none))
    kill()
    start([])
    expect rhythm_on(ann.open_tab("/tunes/{slowed}"))
      == "Tempo 50 beats a minute, slowed from 100 for the bells · Length 0:02"
    expect rhythm_on(ann.open_tab("/tunes/{unslowed}")) == "Tempo 100 beats a minute · Length 0:01"
    expect player.send(Server.tunes.list()).map(it => (it.stage, it.seconds))
      == [(:played, 2), (:played, 1)]
  })
}

test "a request for changes outlasts a new limit, and new bells leave a tune slowed" {
  play(() => {
    (player, ann, id) = set_up_slowed()
    ask_for_changes(ann, id, "Quicker, please")
    set_limit(player, 300)
    set_bells(player, "C5 D5")
    tune = look_at(ann, id)
    expect tune.stage is :changes_asked and tune.slowed_to == 75 and tune.arrangement.shift == 12
  })
}

test "if the limit changes just as a family approves and commissions, both tunes follow it" {
  play(() => {
    simulate(only: [], () => {
      (player, ann, id) = set_up_slowed()
      approving = Server.commissions.approve(seen_by(ann, id))
      _ = tasks.map_index(3, i => match i {
        0 => _ = ann.post_call(approving)
        1 => _ = commission(ann, "C4/4 E")
        else => set_limit(player, 120)
      })

      expect ann.send(Server.tunes.list()).map(it => (it.stage, look_at(ann, it.id).slowed_to))
        == [(:ready, 30), (:ready, 30)]
    })
  })
}

test "the limit and the tunes change together, even if the server crashes" {
  play(() => {
    (player, ann, id) = set_up_slowed()
    approve(ann, id)
    change = Edit.of(some(Limit(200)), some(Limit(120)))
    _ = simulate(() => player.post_call(Server.tower.save_limit(change)))
    (limit, tune) = (ann.send(Server.tower.limit()), look_at(ann, id))
    expect (limit, tune.slowed_to, tune.stage) is (some(200), some(50), :approved)
      | (some(120), some(30), :ready)
  })
}
