// Each hop of a carry rings one note higher than the last, so a long ripple can be heard.
import browser
import storage

// No two notes of a pentatonic scale clash. These are its semitones.
const scale = [0, 2, 4, 7, 9]
const lowest_hertz = 262.0
const highest_note = 15

live preference = storage.slot("carry-the-one.sound", true)
pub live is_on = @preference.value

// A browser allows sound only after a click or a key press, so this is made for the first note.
var audio: AudioContext? = none

pub fn toggle() { @preference.set(not @is_on) }

pub fn hop(count: Int) { ring(hertz_of(count), 0.16) }
pub fn land(hops: Int) { ring(hertz_of(hops), 0.7) }
pub fn drain() { ring(lowest_hertz / 2.0, 0.45) }

pub fn fanfare() {
  for i, note in [5, 7, 8, 10] { ring(hertz_of(note), 1.1, delay: 0.11 * F64(i)) }
}

fn hertz_of(count: Int) -> F64 {
  note = min(count, highest_note)
  semitones = 12 * (note / scale.size) + scale[note % scale.size]
  lowest_hertz * 2.0.pow(F64(semitones) / 12.0)
}

expect [0, 5, 99].map(hertz_of) == [262.0, 524.0, 2096.0]

fn ring(hertz: F64, seconds: F64, delay: F64 = 0.0) {
  if not @is_on { return }
  Speaker.play(hertz, seconds, delay)
}

// Notes leave by this port, so that a test can listen to them.
pub port Speaker {
  play(hertz: F64, seconds: F64, delay: F64)
}

pub data WebAudio {}

pub WebAudio is Speaker {
  fn play(self, hertz: F64, seconds: F64, delay: F64) { start_tone(hertz, seconds, delay) }
}

fn start_tone(hertz: F64, seconds: F64, delay: F64) {
  if @audio is none and window.supports("AudioContext") { @audio = AudioContext() }
  context = @audio else return
  start = context.current_time + delay
  tone = OscillatorNode(context, frequency: hertz, type: :triangle)
  volume = GainNode(context)
  volume.gain.set_value_at_time(0.14, start)
  volume.gain.exponential_ramp_to_value_at_time(0.001, start + seconds)
  tone.connect(volume)
  volume.connect(context.destination)
  tone.start(start)
  tone.stop(start + seconds)
}
