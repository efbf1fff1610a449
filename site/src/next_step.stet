// Says where a tune stands, and has the buttons for whoever has to decide next.
import calls
import icons { Icon }
import router
import widgets/dialog
import ../../src/arranging
import ../../src/commissions
import ../../src/tune { Stage }
import ../../src/tunes { ShownTune }
import ./stages

// While the chart has unsent choices, it doesn't show the version that a decision would be about.
pub view NextStep(tune: ShownTune, has_unsent: Bool) {
  live decision = calls.deciding_on(tune.version)
  live may_approve = tune.allowed.has(:decide) and tune.stage is :ready | :changes_asked
  live may_mark_played = tune.allowed.has(:arrange) and tune.can_be_marked_played
  var is_asking = false

  // This outlasts its dialog, which closes at Escape or at a click on the page.
  var message = ""
  live has_message = not @message.is_blank()

  task ask_before_leaving {
    run while @has_message

    await router.ask_before_leaving("Leave without sending your request for changes?")
  }

  fn end_request() {
    @is_asking = false
    @message = ""
  }

  fn fit_again() {
    detail = "That changes the arrangement, so the family will have to approve it again."
    if await dialog.confirm("Fit it to the bells again?", detail, accept: "Yes, fit it") {
      await Server.arranging.fit_again(@decision.seen)
    }
  }

  fn mark_played() {
    detail = "It will be kept just as it is, and this can't be undone."
    if await dialog.confirm("Has it been played?", detail, accept: "Yes, it's been played") {
      await Server.arranging.mark_played(@decision.seen)
    }
  }

  <div class="next-step {stages.tone(tune.stage, tune.is_own)}" tabindex="-1">
    <Icon name={symbol(tune.stage)}/>
    <p role="status">
      {advice(tune.stage, tune.is_own)}
      if tune.has_better_fit {
        " The tower's bells have changed since, and the tune could now fit them better."
      }
      if has_unsent and (@may_approve or @may_mark_played) {
        " The chart has choices that you haven't sent, so send or undo those first."
      }
    </p>
    <div class="row">
      if @may_approve {
        <button
          class="primary"
          disabled={has_unsent}
          on.click={await Server.commissions.approve(@decision.seen)}
        >
          <Icon name={icons.check}/>
          "Approve"
        </button>
      }
      // Whatever has become of the tune, this is the only way back to an unsent message.
      if @has_message or (tune.allowed.has(:decide) and tune.stage is :ready | :approved) {
        <button on.click={@is_asking = true}>"Ask for changes"</button>
      }
      if tune.allowed.has(:arrange) and tune.has_better_fit {
        <button on.click={await fit_again()}>"Fit it again"</button>
      }
      if @may_mark_played {
        <button class="primary" disabled={has_unsent} on.click={await mark_played()}>
          "Mark as played"
        </button>
      }
    </div>
  </div>
  if @is_asking {
    <dialog.Dialog aria-label="Ask for changes" on.close={@is_asking = false}>
      <form
        on.submit={
          await Server.commissions.ask_for_changes(@decision.seen, form)
          end_request()
        }
      >
        <h2>"Ask for changes"</h2>
        if tune.stage is :approved {
          <p class="alert warning">"This takes back your approval."</p>
        }
        <label>
          "What would you like changed?"
          <textarea name="message" value={edit @message} rows="3" required autofocus></textarea>
        </label>
        <footer>
          <button class="primary">"Send to the player"</button>
          <button type="button" on.click={end_request()}>"Cancel"</button>
        </footer>
      </form>
    </dialog.Dialog>
  }
}

table advice(stage: Stage, is_own: Bool) -> Str {
  :needs_replacements | true  => "The tower lacks some of your notes. You can approve the tune once the player has chosen bells to replace them."
  :needs_replacements | false => "Choose a bell for each missing note below. The family can't approve it until you have."
  :changes_asked      | true  => "You've asked the player for changes. You can still approve it as it is."
  :changes_asked      | false => "The family has asked for changes. See what they wrote, and send it again."
  :ready              | true  => "The bells can play this. Compare the two melodies, and approve it if you're happy."
  :ready              | false => "The bells can play this, and it's waiting for the family's approval."
  :approved           | true  => "You've approved this, and it will be played as it's shown. Any edit cancels your approval."
  :approved           | false => "The family has approved this. Any edit cancels their approval."
  :played             | _     => "This has rung out over the town. It's kept here just as it was played."
}

table symbol(stage: Stage) -> icons.Drawing {
  :needs_replacements => icons.bell_off
  :changes_asked      => icons.message_circle
  :ready              => icons.ear
  :approved           => icons.badge_check
  :played             => icons.bell_ring
}
