// Makes the sound of a bell.
import browser

// A bell's partials, as multiples of its note. The minor third is what makes it sound like a bell.
table Partial | ratio: F64 | loudness: F64 | seconds: F64 {
  hum         | 0.5        | 0.35          | 4.0
  prime       | 1.0        | 1.0           | 2.6
  minor_third | 1.19       | 0.3           | 1.6
  fifth       | 1.5        | 0.12          | 1.1
  octave      | 2.0        | 0.55          | 1.3
  twelfth     | 3.0        | 0.2           | 0.6
  clang       | 4.1        | 0.1           | 0.3
}

const volume = 0.1
const silence = 0.0001

// A browser allows sound only after a click or a key press, so this is made for the first note.
var audio: AudioContext? = none

// A test listens by putting its own provider here. It's told the page's time, since its own clock
// can be a tenth of a second ahead.
pub port Speaker {
  ring(pitch: Int, at: Moment)
}

pub data WebAudio {}

pub WebAudio is Speaker {
  fn ring(self, pitch: Int, _at: Moment) { synthesize(pitch) }
}

pub fn ring(pitch: Int) { Speaker.ring(pitch, Clock.now()) }

fn synthesize(pitch: Int) {
  if @audio is none and window.supports("AudioContext") { @audio = AudioContext() }
  context = @audio else return
  for partial in Partial.all {
    fade_out(context, frequency(pitch) * partial.ratio, partial.loudness, partial.seconds)
  }
}

fn frequency(pitch: Int) -> F64 { 440.0 * (2.0).pow((F64(pitch) - 69.0) / 12.0) }

expect [57, 69, 72].map(it => frequency(it).to_fixed(1)) == ["220.0", "440.0", "523.3"]

fn fade_out(context: AudioContext, hertz: F64, loudness: F64, seconds: F64) {
  if hertz >= context.sample_rate / 2.0 { return }
  now = context.current_time
  tone = OscillatorNode(context, frequency: hertz)
  level = GainNode(context)
  level.gain.set_value_at_time(silence, now)
  level.gain.linear_ramp_to_value_at_time(volume * loudness, now + 0.004)
  level.gain.exponential_ramp_to_value_at_time(silence, now + seconds)
  tone.connect(level)
  level.connect(context.destination)
  tone.start(now)
  tone.stop(now + seconds)
}
