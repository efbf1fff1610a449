// Plays either melody, a note at a time.
import icons { Icon }
import ../../share/rhythm { Tempo, beat }
import ./chart_layout { Placed }
import ./sound
import ./timeline { Piece }

pub table Voice | label: Str {
  as_typed      | "Hear the original"
  on_bells      | "Hear the bells"
}

// After a longer delay, as when a phone is locked, it goes on without rushing to catch up.
const longest_delay = 250ms

pub helper playback(pieces: List<Piece>, tempo: Tempo) {
  pub var voice: Voice? = none
  var index = 0

  pub live sounding: Int? = if @voice is not none {
    pieces.get(@index)?.note?.position
  } else {
    none
  }

  task play {
    run while @voice is not none
    restart on @voice

    // Each wait is until a time that's worked out from the last, so that delays don't add up.
    var due = Clock.monotonic()
    @index = 0
    while pieces.get(@index) is some(piece) {
      if (@voice, piece.note) is (some(chosen), some(note)) and heard(note, chosen) is some(pitch) {
        sound.ring(pitch)
      }

      if Clock.monotonic() - due > longest_delay { due = Clock.monotonic() }
      due += rhythm.time_of(piece.length, tempo)
      await sleep(max(0s, due - Clock.monotonic()))
      @index += 1
    }

    @voice = none
  }

  pub fn toggle(chosen: Voice) {
    @voice = if @voice == chosen { none } else { chosen }
  }
}

// A note that has no bell is silent, as it would be in the tower.
fn heard(note: Placed, voice: Voice) -> Int? {
  match voice {
    :as_typed => note.typed
    :on_bells => if note.fate is :missing { none } else { note.struck }
  }
}

test "the original is heard as typed, and the bells as they're struck" {
  note = Placed {
    position: 0,
    start: 0,
    length: beat,
    typed: 60,
    shifted: 62,
    struck: 64,
    fate: :replaced,
  }

  expect heard(note, :as_typed) == 60 and heard(note, :on_bells) == 64
  expect heard(Placed { ..note, fate: :missing }, :on_bells) is none
}

pub view PlaybackControls(player: playback) {
  <div class="row playback">
    for voice in Voice.all {
      is_playing = player.voice == voice
      <button type="button" aria-pressed={is_playing} on.click={player.toggle(voice)}>
        <Icon name={if is_playing { icons.square } else { icons.play }}/>
        {voice.label}
      </button>
    }
  </div>
}
