// The sound of a yak's bell. It's behind a port so that a test can listen.
import browser

pub port Chimes {
  ring(pitch: F64, loudness: F64)
}

pub data WebChimes {}

pub WebChimes is Chimes {
  fn ring(self, pitch: F64, loudness: F64) { strike(pitch, loudness) }
}

// A browser allows sound only after a click or a key press, so this is made for the first note.
var audio: AudioContext? = none

// A bell's overtones aren't whole multiples of its pitch, and the higher ones are fainter and
// briefer.
const overtones = [1.0, 2.32, 4.25]

fn strike(pitch: F64, loudness: F64) {
  if @audio is none and window.supports("AudioContext") { @audio = AudioContext() }
  context = @audio else return
  now = context.current_time
  for overtone in overtones {
    end = now + 1.1 / overtone
    tone = OscillatorNode(context, frequency: pitch * overtone)
    volume = GainNode(context)
    volume.gain.set_value_at_time(0.07 * loudness / overtone, now)
    volume.gain.exponential_ramp_to_value_at_time(0.0001, end)
    tone.connect(volume)
    volume.connect(context.destination)
    tone.start(now)
    tone.stop(end)
  }
}
