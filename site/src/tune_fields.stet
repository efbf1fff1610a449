// The fields of a tune's form, with a preview of how its melody fits the bells.
import editing { Draft }
import icons { Icon }
import json { Json }
import ../../share/arrangement { Arrangement }
import ../../share/fitting { Bells }
import ../../share/melody { Melody }
import ../../share/notation
import ../../share/pitch
import ../../share/rhythm { BeatsInBar, Ending, Tempo }
import ../../share/ringing { Limit }
import ../../src/tune { Details, Notation, Title }
import ./comparison { Comparison }
import ./keyboard { Octave }
import ./layout { Field }
import ./rhythm_facts { Pace }
import ./well_known { WellKnown }

// `earlier` is the saved arrangement, whose replacements an edit may keep.
pub view TuneFields(
  edit draft: Draft<Details>,
  bells: Bells,
  limit: Limit?,
  earlier: Arrangement? = none,
) {
  live typed = @draft.notation.text()

  // This takes any text, as typing does, so a melody that's too long can still be shortened.
  fn write_melody(text: Str) { editing.enter(edit @draft.notation, text) }

  fn start_from(known: WellKnown) {
    write_melody(known.notation)
    @draft.beats_in_bar.set(known.beats_in_bar)
    @draft.tempo.set(known.tempo)
    if @draft.title.text().is_blank() and Title.of(known.title) is some(title) {
      @draft.title.set(title)
    }
  }

  <div class="facts">
    <Field label="Title" value={edit @draft.title} required placeholder="The song's name"/>
    <Field label="Occasion" value={edit @draft.occasion} placeholder="Whose wedding, or what else"/>
    <Field label="Day to play it" type="date" value={edit @draft.day} required/>
  </div>
  <div>
    <label>
      "Melody"
      <textarea
        class="notation"
        rows="3"
        value={edit @draft.notation}
        required
        spellcheck="false"
        autocapitalize="off"
        placeholder="C4 F/2. F/4 | F - | C G/2. E/4 | F R"
      ></textarea>
    </label>
    <small class="help muted">
      "Put spaces between the notes. C4 is middle C, F#4 is a sharp and Bb4 is a flat. A note with no number stays in the same octave."
    </small>
    <small class="help muted">
      "A note lasts one beat. C/2 lasts half a beat, C/3 a third, C/4 a quarter, C. one and a half, and C/2. three quarters. R is a rest, and a dash holds the note or rest before it for one more beat, up to 16 in all. Rests and dashes take the same endings, as in R/2 and -/4."
    </small>
    <small class="help muted">
      "A melody can have 300 notes and 300 rests. If you give the beats in a bar, put | between the bars. Only the first and last can be short, and a dash after a | holds a note over it."
    </small>
  </div>
  <div class="facts">
    <Field
      label="Beats in a bar"
      inputmode="numeric"
      value={edit @draft.beats_in_bar}
      placeholder="2 to 12, or blank for no bars"
    />
    <div>
      <Field label="Tempo" inputmode="numeric" value={edit @draft.tempo} required/>
      <small class="help muted">"In beats a minute, from 30 to 360."</small>
    </div>
  </div>
  if @typed.is_blank() {
    <div class="row">
      <span class="muted">"Or start from:"</span>
      for known in WellKnown.all {
        <button type="button" class="small" on.click={start_from(known)}>{known.title}</button>
      }
    </div>
  }
  <NotePicker
    typed={@typed}
    on.change={write_melody(value)}
    on.take_back={write_melody(notation.without_last_sign(@typed))}
  />
  <Preview draft={@draft} bells={bells} limit={limit} earlier={earlier}/>
  <label>
    "Wishes for the player"
    <textarea
      rows="2"
      value={edit @draft.wishes}
      placeholder="When to play it, and which notes matter most"
    ></textarea>
  </label>
}

// For people who know a tune by ear, and not by its notes' names.
view NotePicker(typed: Str, on.change: Text, on.take_back) {
  var ending = Ending.whole

  fn append_word(word: Str) {
    longer = if typed.is_blank() { Text(word) } else { "{typed} {word}" }
    if Notation.of(longer) is some(short_enough) { on.change(short_enough) }
  }

  fn append(name: Str) { append_word("{name}{@ending.text}") }

  <details>
    <summary>"Pick it out on a keyboard"</summary>
    <div class="row lengths">
      <span class="muted">"Length in beats"</span>
      <div class="segmented" role="group" aria-label="Length in beats">
        for choice in Ending.all {
          <button
            type="button"
            aria-label={rhythm.in_words(choice.length)}
            aria-pressed={@ending == choice}
            on.click={@ending = choice}
          >
            {rhythm.in_beats(choice.length)}
          </button>
        }
      </div>
    </div>
    <div class="keyboard">
      for number in 3..=5 {
        <Octave number={number} keys={:plain} on.press={append(pitch.name(value))}/>
      }
    </div>
    <div class="row">
      <button type="button" class="small" on.click={append("-")}>
        "Hold for {if @ending is :whole { "a beat" } else { rhythm.in_words(@ending.length) }}"
      </button>
      <button type="button" class="small" on.click={append("R")}>"Add a rest"</button>
      <button type="button" class="small" on.click={append_word("|")}>"Add a bar line"</button>
      <button type="button" class="small" on.click={on.take_back()}>
        <Icon name={icons.delete}/>
        "Take back the last"
      </button>
    </div>
  </details>
}

// This is what the server will work out when the form is saved.
view Preview(draft: Draft<Details>, bells: Bells, limit: Limit?, earlier: Arrangement?) {
  live reading = read(draft, limit)

  if draft.notation.text().is_blank() {
    <p class="empty">"As you type, you'll see here how your melody fits the tower's bells."</p>
  } else {
    match @reading {
      :mistake(message) => <p class="alert warning" role="status">{message}</p>
      :melody(melody, pace) => <Comparison
        arranged={earlier?.refitted(melody, bells) else Arrangement(melody, bells)}
        bells={bells}
        pace={pace}
      />
    }
  }
}

type Reading = melody(Melody, Pace) | mistake(Text)

fn read(draft: Draft<Details>, limit: Limit?) -> Reading {
  beats_in_bar = draft.beats_in_bar.value()
  if beats_in_bar is none and not draft.beats_in_bar.text().is_blank() {
    return :mistake(wrong_beats_in_bar)
  }

  melody = notation.read(draft.notation.text(), beats_in_bar) catch wrong {
    return :mistake(wrong.message)
  }

  tempo = draft.tempo.value() else return :mistake(wrong_tempo)
  slowed_to = ringing.slowed_tempo(melody.notes, tempo, limit)
  :melody(melody, Pace { typed_tempo: tempo, slowed_to, beats_in_bar })
}

// A type's `where` can't take its message from a constant, so these are read from the types as the
// page is built.
const wrong_beats_in_bar = refusal_of_zero<BeatsInBar>()
const wrong_tempo = refusal_of_zero<Tempo>()

fn refusal_of_zero<T: Json + Owned>() -> Text {
  _ = json.decode<T>("0") catch refusal { return "{refusal.reason}" }
  panic("the type allows 0")
}
