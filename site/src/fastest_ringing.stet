// The limit on how fast the bells are struck, which a player sets and a family can see.
import editing { Draft }
import router
import widgets/toasts
import ../../share/ringing { Limit }
import ../../src/tower
import ./at_risk { Warning }
import ./layout { Field }

const effect = "A tune that's too quick for the limit is slowed until it can be rung."

pub view ShownLimit(limit: Limit?) {
  <section class="stack limit">
    <h2>"Fastest ringing"</h2>
    <p>
      if limit is some(strikes) {
        "{strikes.with_commas()} strikes a minute. {effect}"
      } else {
        "There's no limit."
      }
    </p>
  </section>
}

pub view LimitEditor(saved: Limit?) {
  var draft = Draft.of(saved)
  live is_valid = @draft.value() is not none or @draft.text().is_blank()
  live is_changed = not @is_valid or @draft.value() != saved
  live at_risk =
    Server.tower.approvals_at_risk_from_limit(if @is_valid { @draft.value() } else { saved })

  task ask_before_leaving {
    run while @is_changed

    await router.ask_before_leaving("Leave without saving the limit?")
  }

  <section class="limit">
    <form
      edits={edit @draft}
      key={1}
      on.submit={
        await Server.tower.save_limit(form)
        toasts.show("The limit is saved.", kind: :success)
      }
    >
      <div>
        <Field
          label="Fastest ringing"
          inputmode="numeric"
          value={edit @draft}
          placeholder="No limit"
        />
        <small class="muted">
          "In strikes a minute, from 120 to 1,440, or blank for no limit. {effect}"
        </small>
      </div>
      if @at_risk is some(tunes) and not tunes.is_empty() {
        <Warning at_risk={tunes} reason="the tempo would change"/>
      }
      <footer>
        <button>"Save the limit"</button>
        if @is_changed {
          <button type="button" on.click={form.reset()}>"Undo the change"</button>
          <span class="status warning">"Not saved yet"</span>
        }
      </footer>
    </form>
  </section>
}
