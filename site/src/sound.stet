// The few sounds that the page makes, all from plain oscillators.
import browser
import storage
import ./rules/person { Person }

live muted = storage.slot("muted", false)
pub live is_on = not @muted.value

// A browser allows sound only after a click or a key press, so this is made for the first note.
var audio: AudioContext? = none

// A pentatonic scale, in hertz, so that any notes go together.
const scale: List<F64> = [523.3, 587.3, 659.3, 784.0, 880.0, 1046.5]

pub fn toggle() { @muted.set(@is_on) }

// Each friend has a note of their own.
pub fn ping(sender: Person) { ring(scale[Int(sender)], 0.0, 0.35) }

pub fn fanfare() {
  for beat, degree in [0, 2, 3, 5] { ring(scale[degree], F64(beat) * 0.09, 0.7) }
}

// The first line of Auld Lang Syne, as pitches and the beats that they last.
const tune: List<(F64, Int)> = [
  (392.0, 2), (523.3, 3), (523.3, 1), (523.3, 2), (659.3, 2), (587.3, 3), (523.3, 1),
  (587.3, 2), (659.3, 2), (523.3, 3), (523.3, 1), (659.3, 2), (784.0, 2), (880.0, 6),
]

// It's played a note at a time, so that it can be muted or stopped partway.
pub fn ring_in_the_year() {
  for (pitch, beats) in tune {
    ring(pitch, 0.0, 0.8 + F64(beats) * 0.25)
    await sleep(250ms * beats)
  }
}

fn ring(pitch: F64, delay: F64, seconds: F64) {
  if not @is_on { return }
  if @audio is none and window.supports("AudioContext") { @audio = AudioContext() }
  context = @audio else return
  start = context.current_time + delay
  tone = OscillatorNode(context, frequency: pitch, type: :triangle)
  volume = GainNode(context)
  volume.gain.set_value_at_time(0.1, start)
  volume.gain.exponential_ramp_to_value_at_time(0.001, start + seconds)
  tone.connect(volume)
  volume.connect(context.destination)
  tone.start(start)
  tone.stop(start + seconds)
}
