// What's heard. Turning it off is in muting.tests.
import test_tabs { wait }
import ./helpers { hatch, open_in, wait_for_date, wait_for_frost, wait_for_winter }

// It knows when each note that it's given will have died away.
pub shared data FakeSpeaker { endings: List<Moment> = [] }

pub FakeSpeaker is Speaker {
  fn ring(edit self, _frequency: F64, delay: F64, seconds: F64) {
    @endings.push(Clock.now() + (Duration.from_float_seconds(delay + seconds) else panic("finite")))
  }

  fn silence(edit self) { @endings.clear() }
}

with test_tabs, Speaker = FakeSpeaker {}

// How many notes are ringing, or waiting their turn.
pub fn notes_left() -> Int { Speaker.endings.count(ending => ending > Clock.now()) }

// How many have been given since the speaker was last silenced.
pub fn notes_rung() -> Int { Speaker.endings.size }

test "hatching rings a short chime" {
  _ = hatch()
  expect notes_left() == 4
  wait(2s)
  expect notes_left() == 0
}

test "a summer with no bites rings at its thaw, on each of its last five days and at its frost" {
  set_time_limit(180s)
  tab = hatch()
  expect notes_rung() == 4
  wait_for_date(tab, "August 4")
  expect notes_rung() == 4
  for day in 5..=9 {
    wait_for_date(tab, "August {day}")
    expect notes_rung() == 4 + (day - 4) and notes_left() == 1
  }

  wait_for_frost(tab)
  expect notes_rung() == 4 + 5 + 6 and notes_left() == 6
  wait_for_winter(tab)
  wait(2s)
  expect notes_rung() == 4 + 5 + 6
}

test "the flight has a tune of nine notes, one after another" {
  _ = open_in(:flight)
  expect notes_left() == 9
  wait(3s)
  expect notes_left() == 4
}
