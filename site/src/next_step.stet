// The banner that says where a tune stands, with the buttons for whoever has to decide next.
import calls
import icons { Icon }
import ../../src/tune { Stage }
import ../../src/tunes { ShownTune }
import ./ask_for_changes { AskDialog, Request }
import ./decisions { Decisions, may_approve, may_mark_played }
import ./stages

pub view NextStep(tune: ShownTune, has_unsent: Bool) {
  // The buttons and the dialog share this, so a change to the tune stops just one press among them.
  live decision = calls.deciding_on(tune.version)
  var request = Request {}

  <div class="next-step {stages.tone(tune.stage, tune.is_own)}" tabindex="-1">
    <Icon name={symbol(tune.stage)}/>
    <p role="status">
      {advice(tune.stage, tune.is_own)}
      if tune.has_better_fit {
        " The tower's bells have changed since, and the tune could now fit them better."
      }
      if has_unsent and (may_approve(tune) or may_mark_played(tune)) {
        " The chart has choices that you haven't sent, so send or undo those first."
      }
    </p>
    <div class="row">
      <Decisions tune={tune} has_unsent={has_unsent} decision={@decision} request={edit @request}/>
    </div>
  </div>
  <AskDialog tune={tune} decision={@decision} request={edit @request}/>
}

table advice(stage: Stage, is_own: Bool) -> Str {
  :needs_replacements | true  => "The tower lacks some of your notes. You can approve the tune once the player has chosen bells to replace them."
  :needs_replacements | false => "Choose a bell for each missing note below. The family can't approve it until you have."
  :changes_asked      | true  => "You've asked the player for changes. You can still approve it as it is."
  :changes_asked      | false => "The family has asked for changes. See what they wrote, and send it again."
  :ready              | true  => "The bells can play this. Compare the two melodies, and approve it if you're happy."
  :ready              | false => "The bells can play this, and it's waiting for the family's approval."
  :approved           | true  => "You've approved this, and it will be played as it's shown. Any edit cancels your approval."
  :approved           | false => "The family has approved this. Any edit cancels their approval."
  :played             | _     => "This has rung out over the town. It's kept here just as it was played."
}

table symbol(stage: Stage) -> icons.Drawing {
  :needs_replacements => icons.bell_off
  :changes_asked      => icons.message_circle
  :ready              => icons.ear
  :approved           => icons.badge_check
  :played             => icons.bell_ring
}
