// The game's few sounds, made of plain tones.
import browser
import storage

live muted = storage.slot("muted", false, shows_notice: false)
pub live is_muted = @muted.value

// A browser allows sound only after a click or a key press, so this is made for the first note.
var audio: AudioContext? = none

pub fn toggle() { @muted.set(not @is_muted) }

pub fn shift(height: Int) { note(height - 24, seconds: 0.12) }

pub fn place_tile() { note(0, seconds: 0.08) }

pub fn finish_word() { play([4, 7, 12], apart: 0.06, seconds: 0.45) }

pub fn fanfare(stars: Int) {
  play([-5, 0, 4, 7, 12, 16][..3 + stars], apart: 0.15, seconds: 0.9)
}

pub fn crash() { play([-10, -11, -12, -13, -25], apart: 0.22, seconds: 0.5) }

fn play(pitches: [Int], apart: F64 = 0.0, seconds: F64 = 0.1) {
  for index, pitch in pitches { note(pitch, seconds: seconds, delay: F64(index) * apart) }
}

// A pitch is a number of semitones above the C that is an octave over middle C.
fn note(pitch: Int, seconds: F64 = 0.1, delay: F64 = 0.0) {
  if @is_muted { return }
  if @audio is none and window.supports("AudioContext") { @audio = AudioContext() }
  context = @audio else return
  start = context.current_time + delay
  tone = OscillatorNode(context, frequency: 523.25 * 2.0.pow(F64(pitch) / 12.0), type: :triangle)
  volume = GainNode(context)
  volume.gain.set_value_at_time(0.12, start)
  volume.gain.exponential_ramp_to_value_at_time(0.001, start + seconds)
  tone.connect(volume)
  volume.connect(context.destination)
  tone.start(start)
  tone.stop(start + seconds)
}
