// What can happen to Ann's `melody` while someone has unsent work on its screen.
import server/scenarios { TestClient }
import ./accounts { give_role }
import ./runs { attempt }
import ./samples { details, melody, today }
import ./steps { approve, look_at, mark_as_played, revise_to, send_replacements, set_bells }

pub type News =
  | proposal
  | approval
  | played
  | new_bell
  | lost_bell
  | lost_choice
  | longer_note
  | other_note
  | demotion

pub fn News.happen(self, admin: TestClient, ann: TestClient, id: Str) {
  match self {
    :proposal => attempt(() => send_replacements(admin, id, [(1, 64), (5, 64)]))
    :approval => attempt(() => approve(ann, id))
    :played => attempt(() => mark_as_played(admin, id))
    :new_bell => set_bells(admin, "C4 C#4 D4 E4 F4 G4")
    :lost_bell => set_bells(admin, "C4 D4 E4 G4")
    :lost_choice => set_bells(admin, "D4 E4 F4 G4")
    :longer_note => retype(ann, id, "{melody} -")
    :other_note => retype(ann, id, "C4 C#4 D4 E4 G4 F#4 C4 E4")
    :demotion => give_role(admin, "ann", :family)
  }
}

fn retype(family: TestClient, id: Str, typed: Str) {
  if look_at(family, id).stage is :played { return }
  revise_to(family, id, details(typed, day: today))
}
