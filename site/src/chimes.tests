// What's heard. Turning it off is in muting.tests.
import test_tabs { wait }
import ./helpers { hatch, open_in }

// It knows when each note that it's given will have died away.
pub shared data FakeSpeaker { endings: List<Moment> = [] }

pub FakeSpeaker is Speaker {
  fn ring(edit self, _frequency: F64, delay: F64, seconds: F64) {
    @endings.push(Clock.now() + (Duration.from_float_seconds(delay + seconds) else panic("finite")))
  }

  fn silence(edit self) { @endings.clear() }
}

with test_tabs, Speaker = FakeSpeaker {}

// How many notes are ringing, or waiting their turn.
pub fn notes_left() -> Int { Speaker.endings.count(ending => ending > Clock.now()) }

// How many have been given since the speaker was last silenced.
pub fn notes_rung() -> Int { Speaker.endings.size }

test "hatching rings a short chime" {
  _ = hatch()
  expect notes_left() == 4
  wait(2s)
  expect notes_left() == 0
}

test "the flight has a tune of nine notes, one after another" {
  _ = open_in(:flight)
  expect notes_left() == 9
  wait(3s)
  expect notes_left() == 4
}
