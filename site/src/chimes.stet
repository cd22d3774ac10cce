// The game's sounds, which are all bell-like notes from one pentatonic scale.
import browser
import storage

const scale: List<Int> = [0, 2, 4, 7, 9]
const lowest_frequency = 196.0

live muting = storage.slot("muted", false)
pub live is_muted = @muting.value

// A browser allows sound only after a click or a key press, so this is made for the first note.
var audio: AudioContext? = none

pub fn toggle() { @muting.set(not @is_muted) }

// Leaves that are eaten one after another climb the scale.
pub fn bite(streak: Int) { ring(4 + min(streak, 10), 0.0, 0.3) }

pub fn countdown() { ring(2, 0.0, 0.5) }
pub fn thaw() { play([0, 3, 5, 7], 0.11) }
pub fn frost() { play([14, 12, 10, 8, 4, 0], 0.3) }
pub fn flight() { play([0, 3, 5, 7, 8, 10, 12, 13, 15], 0.32) }

fn play(notes: [Int], gap: F64) {
  for i, note in notes { ring(note, gap * F64(i), 1.6) }
}

fn frequency(note: Int) -> F64 {
  semitones = 12 * (note / scale.size) + scale[note % scale.size]
  lowest_frequency * (F64(semitones) / 12.0).exp2()
}

fn ring(note: Int, delay: F64, seconds: F64) {
  if @is_muted { return }
  if @audio is none and window.supports("AudioContext") { @audio = AudioContext() }
  context = @audio else return
  start = context.current_time + delay
  tone = OscillatorNode(context, frequency: frequency(note), type: :triangle)
  volume = GainNode(context, gain: 0.0)
  volume.gain.set_value_at_time(0.0, start)
  volume.gain.linear_ramp_to_value_at_time(0.11, start + 0.008)
  volume.gain.exponential_ramp_to_value_at_time(0.001, start + seconds)
  tone.connect(volume)
  volume.connect(context.destination)
  tone.start(start)
  tone.stop(start + seconds)
}

expect frequency(0) == 196.0 and frequency(5) == 392.0
