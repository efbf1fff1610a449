// One tune, as its family and the player both see it.
import calls
import icons { Icon }
import locale
import router
import widgets/dialog
import ../../src/commissions
import ../../src/history
import ../../src/tunes { ShownTune }
import ./choosing { choosing }
import ./conversation { Conversation }
import ./layout { Shell }
import ./next_step { NextStep }
import ./stages { StageBadge }
import ./workbench { Workbench }

view TuneScreen(id: Text) at "/tunes/{id}" in Shell {
  live shown = await Server.tunes.one(id)
  live entries = await Server.history.of_tune(id)
  live choices = choosing(@shown.tune, @shown.bells)

  <title>{@shown.tune.details.title}</title>
  <Heading tune={@shown.tune}/>
  <NextStep tune={@shown.tune} has_unsent={@choices.is_changed}/>
  <Workbench tune={@shown.tune} bells={@shown.bells} choices={@choices}>
    <div class="stack sections">
      if not @shown.tune.details.wishes.is_blank() {
        <section class="stack">
          <h2>"The family's wishes"</h2>
          <p class="as-typed">{@shown.tune.details.wishes}</p>
        </section>
      }
      <Conversation id={id} entries={@entries}/>
    </div>
  </Workbench>
}

view Heading(tune: ShownTune) {
  live decision = calls.deciding_on(tune.version)
  live facts = [tune.family, tune.details.occasion, locale.date(tune.details.day, :full)]

  fn delete() {
    question = "Delete “{tune.details.title}”?"
    detail = "Its arrangement and its conversation go too, for the player as well as for you."
    if await dialog.confirm(question, detail, accept: "Delete it", is_destructive: true) {
      await Server.commissions.delete(@decision.seen)
      router.push("/")
    }
  }

  <header>
    <hgroup>
      <div class="row">
        <h1>{tune.details.title}</h1><StageBadge stage={tune.stage} is_own={tune.is_own}/>
      </div>
      <p>{@facts.filter(it => not it.is_blank()).join(" · ")}</p>
    </hgroup>
    <div class="row">
      if tune.allowed.has(:revise) and tune.stage is not :played {
        <a class="button ghost" href="/tunes/{tune.version.id}/edit">
          <Icon name={icons.pencil}/>"Edit"
        </a>
      }
      if tune.allowed.has(:delete) {
        <button class="ghost" on.click={await delete()}><Icon name={icons.trash}/>"Delete"</button>
      }
    </div>
  </header>
}
