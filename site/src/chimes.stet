// The game's sounds, which are all bell-like notes from one pentatonic scale.
import storage
import ./speaker { Speaker }

const scale: List<Int> = [0, 2, 4, 7, 9]
const lowest_frequency = 196.0

live muting = storage.slot("muted", false, on.outside_change: silence_if_muted())
pub live is_muted = @muting.value

pub fn toggle() {
  @muting.set(not @is_muted)
  silence_if_muted()
}

fn silence_if_muted() {
  if @is_muted { Speaker.silence() }
}

// Leaves that are eaten one after another climb the scale.
pub fn bite(streak: Int) { ring(4 + min(streak, 10), 0.0, 0.3) }

pub fn countdown() { ring(2, 0.0, 0.5) }
pub fn thaw() { play([0, 3, 5, 7], 0.11) }
pub fn frost() { play([14, 12, 10, 8, 4, 0], 0.3) }
pub fn flight() { play([0, 3, 5, 7, 8, 10, 12, 13, 15], 0.32) }

fn play(notes: [Int], gap: F64) {
  for i, note in notes { ring(note, gap * F64(i), 1.6) }
}

fn frequency(note: Int) -> F64 {
  semitones = 12 * (note / scale.size) + scale[note % scale.size]
  lowest_frequency * (F64(semitones) / 12.0).exp2()
}

fn ring(note: Int, delay: F64, seconds: F64) {
  if not @is_muted { Speaker.ring(frequency(note), delay, seconds) }
}

expect frequency(0) == 196.0 and frequency(5) == 392.0
