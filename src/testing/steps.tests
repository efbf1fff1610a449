// What a family or a player asks of the server. `Server.FILE.NAME(…)` makes the call that the page
// would, and a client's `send` returns its result, or fails if it's refused.
import calls { Edit, Seen }
import server/scenarios { TestClient }
import ../../share/fitting
import ../../share/pitch { Pitch }
import ../../share/ringing { Limit }
import ../arranging
import ../commissions
import ../entry { Message }
import ../history
import ../tower
import ../tune { Details }
import ../tunes { ShownTune, Version }
import ./samples { details }

pub fn look_at(client: TestClient, id: Str) -> ShownTune { client.send(Server.tunes.one(id)).tune }

pub fn seen_by(client: TestClient, id: Str) -> Seen<Version> {
  Seen.of(look_at(client, id).version)
}

pub fn send_message(client: TestClient, id: Str, message: Message) {
  client.send(Server.history.write(id, message))
}

// ## A family's steps

pub fn commission(
  family: TestClient,
  notation: Str,
  title: Str = "Our song",
  day: Str = "2027-06-12",
) -> Text {
  family.send(Server.commissions.add(details(notation, title, day)))
}

pub fn revise_to(family: TestClient, id: Str, new: Details) {
  _ = family.send(Server.commissions.revise(id, Edit.of(look_at(family, id).details, new)))
}

pub fn approve(family: TestClient, id: Str) {
  family.send(Server.commissions.approve(seen_by(family, id)))
}

pub fn ask_for_changes(family: TestClient, id: Str, message: Message) {
  family.send(Server.commissions.ask_for_changes(seen_by(family, id), message))
}

// ## A player's steps

pub fn set_bells(player: TestClient, names: Str) {
  change = Edit.of(player.send(Server.tower.bells()), fitting.tower(names))
  _ = player.send(Server.tower.save_bells(change))
}

pub fn set_limit(player: TestClient, limit: Limit?) {
  _ = player.send(Server.tower.save_limit(Edit.of(player.send(Server.tower.limit()), limit)))
}

// Each choice is a note's position and a bell, where C4 is 60.
pub fn send_replacements(player: TestClient, id: Str, choices: [(Int, Pitch)]) {
  player.send(Server.arranging.propose(seen_by(player, id), Map.of(choices, it => it)))
}

pub fn fit_it_again(player: TestClient, id: Str) {
  player.send(Server.arranging.fit_again(seen_by(player, id)))
}

pub fn mark_as_played(player: TestClient, id: Str) {
  player.send(Server.arranging.mark_played(seen_by(player, id)))
}
