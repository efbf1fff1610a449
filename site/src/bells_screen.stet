// The tower's bells. A family can look at them and ring them, and a player chooses them.
import editing { Draft }
import locale
import router
import widgets/toasts
import ../../share/compass
import ../../share/fitting { Bells }
import ../../share/pitch { Pitch }
import ../../src/account
import ../../src/tower
import ./at_risk { Warning }
import ./fastest_ringing { LimitEditor, ShownLimit }
import ./keyboard { Octave }
import ./layout { Shell }

view BellsScreen() at "/bells" in Shell {
  live bells = await Server.tower.bells()
  live limit = await Server.tower.limit()
  live is_player = await Server.account.is_player()

  <title>"The bells"</title>
  <hgroup>
    <h1>"The tower's bells"</h1>
    <p>
      if @is_player {
        "Press a key to add its bell, or to take it away. Every tune is fitted to this list."
      } else {
        "Each gold key has a bell in the tower. Press one to hear it."
      }
    </p>
  </hgroup>
  if @is_player {
    <BellsEditor saved={@bells}/>
    <LimitEditor saved={@limit}/>
  } else {
    <BellsToRing bells={@bells}/>
    <ShownLimit limit={@limit}/>
  }
}

view BellsToRing(bells: Bells) {
  if compass.of(bells) is some(span) {
    <Figures bells={bells}/>
    <div class="octaves">
      for number in pitch.octave(span.lowest)..=pitch.octave(span.highest) {
        <Octave number={number} keys={:showing(bells)}/>
      }
    </div>
  } else {
    <p class="empty">"The player hasn't listed the bells yet."</p>
  }
}

table Preset    | label: Str                | lowest: Pitch | highest: Pitch {
  two_octaves   | "Two octaves, 23 bells"   | 60            | 84
  three_octaves | "Three octaves, 35 bells" | 48            | 84
  four_octaves  | "Four octaves, 47 bells"  | 48            | 96
}

view BellsEditor(saved: Bells) {
  var draft = Draft.of(saved)
  var shows_all = false
  live chosen = @draft.value() else saved
  live at_risk = Server.tower.approvals_at_risk(@chosen)

  // drafts.Autosave can't keep a Set.
  task ask_before_leaving {
    run while @chosen != saved

    await router.ask_before_leaving("Leave without saving the bells?")
  }

  fn switch(notes: [Pitch], is_on: Bool) {
    others = compass.in_order(@chosen).filter(it => not notes.has(it))
    @draft.set(Set.of(if is_on { others + notes } else { others }))
  }

  <form
    edits={edit @draft}
    key={1}
    on.submit={
      await Server.tower.save_bells(form)
      toasts.show("The bells are saved.", kind: :success)
    }
  >
    <Figures bells={@chosen}/>
    <div class="row">
      <span class="muted">"Start from a usual carillon:"</span>
      for preset in Preset.all {
        <button
          type="button"
          class="small"
          on.click={@draft.set(compass.usual(preset.lowest, preset.highest))}
        >
          {preset.label}
        </button>
      }
    </div>
    <div class="octaves" form-part={edit @draft} aria-label="The bells" role="group">
      for number in 0..=8
          if @shows_all or is_worth_showing(number, saved) or is_worth_showing(number, @chosen) {
        notes = keyboard.notes_in(number)
        is_full = notes.all(it => @chosen.has(it))
        verb = if is_full { "Clear" } else { "Fill" }
        <div class="stack">
          <Octave
            number={number}
            keys={:choosing(@chosen)}
            on.press={switch([value], not @chosen.has(value))}
          />
          <button type="button" class="ghost small" on.click={switch(notes, not is_full)}>
            "{verb} octave {number}"
          </button>
        </div>
      }
    </div>
    <label>
      <input type="checkbox" role="switch" checked={edit @shows_all}/>
      "Show every octave, from C0 to B8"
    </label>
    if @at_risk is some(tunes) and not tunes.is_empty() {
      <Warning at_risk={tunes} reason="a bell would be missing"/>
    }
    <footer>
      <button class="primary">"Save the bells"</button>
      if @chosen != saved {
        <button type="button" on.click={form.reset()}>"Undo changes"</button>
        <span class="status warning">"Not saved yet"</span>
      }
    </footer>
  </form>
}

// Few towers have bells outside these six octaves.
fn is_worth_showing(octave: Int, bells: Bells) -> Bool {
  2 <= octave <= 7 or keyboard.notes_in(octave).any(it => bells.has(it))
}

view Figures(bells: Bells) {
  live span = compass.of(bells)

  <dl class="stats">
    <div><dt>"Bells"</dt><dd>"{bells.size}"</dd></div>
    if @span is some(span) {
      <div><dt>"Range"</dt><dd>"{pitch.name(span.lowest)} to {pitch.name(span.highest)}"</dd></div>
      <div>
        <dt>"Missing in that range"</dt>
        <dd>"{span.gaps.size}"</dd>
        if not span.gaps.is_empty() {
          <dd>{locale.list(span.gaps.map(it => pitch.name(it)))}</dd>
        }
      </div>
    }
  </dl>
}
