// The screens where a family commissions a tune, and edits one.
import drafts
import editing { Draft }
import router
import ../../src/commissions
import ../../src/tower
import ../../src/tune { Details }
import ../../src/tunes
import ./layout { Shell }
import ./tune_fields { TuneFields }

view NewTuneScreen() at "/commission" in Shell {
  live bells = await Server.tower.bells()
  live limit = await Server.tower.limit()
  var draft = Draft<Details>.blank()

  <title>"Commission a tune"</title>
  <h1>"Commission a tune"</h1>
  <form
    edits={edit @draft}
    key={1}
    on.submit={
      id = await Server.commissions.add(form)
      form.reset()
      router.push("/tunes/{id}")
    }
  >
    <TuneFields draft={edit @draft} bells={@bells} limit={@limit}/>
    <drafts.Autosave name="new tune"/>
    <footer>
      <button class="primary">"Send it to the player"</button>
      <button
        type="button"
        on.click={
          form.reset()
          router.push("/")
        }
      >
        "Cancel"
      </button>
    </footer>
  </form>
}

view EditTuneScreen(id: Text) at "/tunes/{id}/edit" in Shell {
  live shown = await Server.tunes.to_revise(id)
  live limit = await Server.tower.limit()
  var draft = Draft.of(@shown.tune.details)

  <title>"Edit {@shown.tune.details.title}"</title>
  <h1>"Edit the tune"</h1>
  <form
    edits={edit @draft}
    key={id}
    on.submit={
      await Server.commissions.revise(id, form)
      router.push("/tunes/{id}")
    }
  >
    <TuneFields
      draft={edit @draft}
      bells={@shown.bells}
      limit={@limit}
      earlier={@shown.tune.arrangement}
    />
    <drafts.Autosave name="edited tune"/>
    if @shown.tune.stage is :approved {
      <p class="alert warning">
        "You've approved this tune. If you save any change, you'll need to approve it again."
      </p>
    }
    <footer>
      <button class="primary">"Save"</button>
      <button
        type="button"
        on.click={
          form.reset()
          router.push("/tunes/{id}")
        }
      >
        "Cancel"
      </button>
    </footer>
  </form>
}
