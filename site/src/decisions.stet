// The buttons by which someone decides about a tune.
import calls
import icons { Icon }
import widgets/dialog
import ../../src/arranging
import ../../src/commissions
import ../../src/tunes { ShownTune, Version }
import ./ask_for_changes { AskButton, Request }

pub fn may_approve(tune: ShownTune) -> Bool {
  tune.allowed.has(:decide) and tune.stage is :ready | :changes_asked
}

pub fn may_mark_played(tune: ShownTune) -> Bool {
  tune.allowed.has(:arrange) and tune.can_be_marked_played
}

// While the chart has unsent choices, it doesn't show the version that a decision would be about.
pub view Decisions(
  tune: ShownTune,
  has_unsent: Bool,
  decision: calls.deciding_on<Version>,
  edit request: Request,
) {
  fn fit_again() {
    detail = "That changes the arrangement, so the family will have to approve it again."
    if await dialog.confirm("Fit it to the bells again?", detail, accept: "Yes, fit it") {
      await Server.arranging.fit_again(decision.seen)
    }
  }

  fn mark_played() {
    detail = "It will be kept just as it is, and this can't be undone."
    if await dialog.confirm("Has it been played?", detail, accept: "Yes, it's been played") {
      await Server.arranging.mark_played(decision.seen)
    }
  }

  if may_approve(tune) {
    <button
      class="primary"
      disabled={has_unsent}
      on.click={await Server.commissions.approve(decision.seen)}
    >
      <Icon name={icons.check}/>
      "Approve"
    </button>
  }
  <AskButton tune={tune} request={edit @request}/>
  if tune.allowed.has(:arrange) and tune.has_better_fit {
    <button on.click={await fit_again()}>"Fit it again"</button>
  }
  if may_mark_played(tune) {
    <button class="primary" disabled={has_unsent} on.click={await mark_played()}>
      "Mark as played"
    </button>
  }
}
