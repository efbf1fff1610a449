// Plays either melody, a note at a time.
import icons { Icon }
import ../../share/rhythm { beat }
import ./chart_layout { Placed }
import ./sound
import ./timeline { Piece }

pub table Voice | label: Str {
  as_typed      | "Hear the original"
  on_bells      | "Hear the bells"
}

pub helper playback(pieces: List<Piece>) {
  pub var voice: Voice? = none
  pub var beats_a_minute = 200
  var index = 0

  pub live sounding: Int? = if @voice is not none {
    pieces.get(@index)?.note?.position
  } else {
    none
  }

  task play {
    run while @voice is not none
    restart on @voice

    @index = 0
    while pieces.get(@index) is some(piece) {
      if (@voice, piece.note) is (some(chosen), some(note)) and heard(note, chosen) is some(pitch) {
        sound.ring(pitch)
      }

      await sleep(1m * piece.length / (@beats_a_minute * beat))
      @index += 1
    }

    @voice = none
  }

  pub fn toggle(chosen: Voice) {
    @voice = if @voice == chosen { none } else { chosen }
  }

  pub fn set_speed(speed: Int) { @beats_a_minute = speed }
}

// A note that has no bell is silent, as it would be in the tower.
fn heard(note: Placed, voice: Voice) -> Int? {
  match voice {
    :as_typed => note.typed
    :on_bells => if note.fate is :missing { none } else { note.struck }
  }
}

test "the original is heard as typed, and the bells as they're struck" {
  note = Placed {
    position: 0,
    start: 0,
    length: beat,
    typed: 60,
    shifted: 62,
    struck: 64,
    fate: :replaced,
  }

  expect heard(note, :as_typed) == 60 and heard(note, :on_bells) == 64
  expect heard(Placed { ..note, fate: :missing }, :on_bells) is none
}

pub view PlaybackControls(player: playback) {
  <div class="row playback">
    for voice in Voice.all {
      is_playing = player.voice == voice
      <button type="button" aria-pressed={is_playing} on.click={player.toggle(voice)}>
        <Icon name={if is_playing { icons.square } else { icons.play }}/>
        {voice.label}
      </button>
    }
    <label>
      "Speed"
      <input
        type="range"
        min="60"
        max="360"
        step="20"
        value={player.beats_a_minute}
        on.input={player.set_speed(value)}
      />
    </label>
  </div>
}
