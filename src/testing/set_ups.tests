// Where scenes begin. The player is the admin, and Ann is a family.
import server/scenarios { TestClient }
import ./accounts { give_role, invited_family, signed_in }
import ./samples { details, melody, today }
import ./steps { approve, commission, revise_to, send_replacements, set_bells, set_limit }

// ## With no tune

// Returns the player and Ann, in a tower that has C4 D4 E4 F4 G4.
pub fn set_up_tower() -> (TestClient, TestClient) {
  (player, ann) = (signed_in("admin"), invited_family("ann"))
  set_bells(player, "C4 D4 E4 F4 G4")
  (player, ann)
}

// The same, with a limit of 200.
pub fn set_up_limited_tower() -> (TestClient, TestClient) {
  (player, ann) = set_up_tower()
  set_limit(player, 200)
  (player, ann)
}

// ## With Ann's tunes in that tower

// Returns the player, Ann, and the id of her `melody`, which needs replacements.
pub fn set_up_tune() -> (TestClient, TestClient, Text) {
  (player, ann) = set_up_tower()
  (player, ann, commission(ann, melody))
}

// The same, once the player has sent D4 for note 2 and C4 for note 6.
pub fn set_up_ready() -> (TestClient, TestClient, Text) {
  (player, ann, id) = set_up_tune()
  send_replacements(player, id, [(1, 62), (5, 60)])
  (player, ann, id)
}

// The same, once Ann has approved it.
pub fn set_up_approved() -> (TestClient, TestClient, Text) {
  (player, ann, id) = set_up_ready()
  approve(ann, id)
  (player, ann, id)
}

// Ann's tune is ready and its day has come, and she has been made a player, so her screen has every
// button. Its second note is replaced by a D, where the nearest bell would be a C.
pub fn set_up_family_as_player() -> (TestClient, TestClient, Text) {
  (admin, ann, id) = set_up_ready()
  revise_to(ann, id, details(melody, day: today))
  give_role(admin, "ann", :player)
  (admin, ann, id)
}

// Ann has approved "Ours" for 2 March and "Later" for 12 June, and both use every bell. Returns the
// player, Ann, and those two ids.
pub fn set_up_two_days() -> (TestClient, TestClient, Text, Text) {
  ((player, ann), scale) = (set_up_tower(), "C4 D4 E4 F4 G4")
  ours = commission(ann, scale, title: "Ours", day: "2027-03-02")
  later = commission(ann, scale, title: "Later", day: "2027-06-12")
  for id in [ours, later] { approve(ann, id) }
  (player, ann, ours, later)
}
