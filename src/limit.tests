// The limit on how fast the tower rings, and what it does to the tunes.
import calls { Edit }
import test_tabs { BrowserTab, css }
import server/scenarios { TestClient, anonymous, kill, start }
import ../share/ringing { Limit }
import ./account { joined, signed_in }
import ./main { play }
import ./people { invited }
import ./rhythm
import ./tower

with scenarios

pub fn set_limit(player: TestClient, limit: Limit?) {
  _ = player.send(Server.tower.save_limit(Edit.of(player.send(Server.tower.limit()), limit)))
}

// Returns the player and Ann, in a tower that has C4 D4 E4 F4 G4 and a limit of 200.
pub fn set_up() -> (TestClient, TestClient) {
  (player, ann) = rhythm.set_up()
  set_limit(player, 200)
  (player, ann)
}

fn save_on(desk: BrowserTab, limit: Str) {
  desk.type("Fastest ringing", limit)
  desk.click("Save the limit")
}

// ## Setting it

test "the limit starts blank, and a player sets it and clears it for a family to see"
    with test_tabs {
  play(() => {
    (desk, family) =
      (invited("pia", :player).0.open_tab("/bells"), joined("ann").open_tab("/bells"))
    expect desk.value("Fastest ringing") == ""
    expect family.texts(css(".limit > *")) == ["Fastest ringing", "There's no limit."]
    expect family.count(css("main input")) == 0

    for (typed, shown) in [
      ("120", "120 strikes"), ("1440", "1,440 strikes"), ("", "no limit"),
      ("1,440", "1,440 strikes"),
    ] {
      save_on(desk, typed)
      expect not desk.is_visible("Not saved yet")
      family.reload()
      expect family.has_text(css(".limit p"), shown)
    }
  })
}

test "a wrong limit is refused, and so is a family's, and the saved one outlasts a restart"
    with test_tabs {
  play(() => {
    (player, ann) = set_up()
    desk = player.open_tab("/bells")
    out_of_range = "Enter from 120 to 1,440 strikes a minute, as a whole number, or leave it blank."
    for (typed, refusal) in [
      ("119", out_of_range), ("1441", out_of_range), ("1,441", out_of_range), ("0", out_of_range),
      ("200.5", "Enter a whole number."), ("fast", "Enter a whole number."),
    ] {
      save_on(desk, typed)
      expect desk.texts(css(".field-error")) == [refusal]
    }

    for (number, refusal) in [
      ("119", out_of_range),
      ("1441", out_of_range),
      ("200.5", "must be a whole number"),
    ] {
      reply =
        player.post("/_calls/tower/save_limit", "\{\"change\":\{\"was\":200,\"now\":{number}}}")
      expect reply.status() == 400 and reply.text_at("message").ends_with(refusal)
    }

    for limit in [some(Limit(300)), Limit(200), none] {
      saving = Server.tower.save_limit(Edit.of(some(Limit(200)), limit))
      expect ann.send(saving) fails e and e.kind is :forbidden
    }

    expect anonymous().send(Server.tower.limit()) fails e and e.kind is :signed_out
    expect ann.send(Server.tower.limit()) == 200
    kill()
    start([])
    expect ann.send(Server.tower.limit()) == 200
  })
}

test "two players set the limit at once, and the second is asked which to keep" with test_tabs {
  play(() => {
    admin = signed_in("admin")
    (first, second) = (admin.open_tab("/bells"), invited("pia", :player).0.open_tab("/bells"))
    second.type("Fastest ringing", "400")
    save_on(first, "300")
    second.click("Save the limit")
    expect admin.send(Server.tower.limit()) == 300
    second.click("Keep mine")
    second.click("Save the limit")
    expect admin.send(Server.tower.limit()) == 400
  })
}
