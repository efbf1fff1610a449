// A family's request for changes, from when it's begun until it's sent or canceled.
import calls
import router
import widgets/dialog
import ../../src/commissions
import ../../src/tunes { ShownTune, Version }

// The message outlasts its dialog, which closes at Escape or at a click on the page.
pub data Request { is_open: Bool = false, message: Text = "" }

fn Request.is_unsent(self) -> Bool { not @message.is_blank() }

pub view AskButton(tune: ShownTune, edit request: Request) {
  // Whatever has become of the tune, this is the only way back to an unsent message.
  if @request.is_unsent() or (tune.allowed.has(:decide) and tune.stage is :ready | :approved) {
    <button on.click={@request.is_open = true}>"Ask for changes"</button>
  }
}

// Draw this even while it's closed, since it also asks before an unsent message is left.
pub view AskDialog(tune: ShownTune, decision: calls.deciding_on<Version>, edit request: Request) {
  task ask_before_leaving {
    run while @request.is_unsent()

    await router.ask_before_leaving("Leave without sending your request for changes?")
  }

  if @request.is_open {
    <dialog.Dialog aria-label="Ask for changes" on.close={@request.is_open = false}>
      <form
        on.submit={
          await Server.commissions.ask_for_changes(decision.seen, form)
          @request = Request {}
        }
      >
        <h2>"Ask for changes"</h2>
        if tune.stage is :approved {
          <p class="alert warning">"This takes back your approval."</p>
        }
        <label>
          "What would you like changed?"
          <textarea
            name="message"
            value={edit @request.message}
            rows="3"
            required
            autofocus
          ></textarea>
        </label>
        <footer>
          <button class="primary">"Send to the player"</button>
          <button type="button" on.click={@request = Request {}}>"Cancel"</button>
        </footer>
      </form>
    </dialog.Dialog>
  }
}
