// What's heard, and turning it off.
import test_tabs { BrowserTab, css, role, wait }
import ./helpers { hatch, open_game, open_in, open_saved, panel, summers_in_place }
import ./rules/life { Season }

// It knows when each note that it's given will have died away.
shared type FakeSpeaker { endings: List<Moment> = [] }

FakeSpeaker is Speaker {
  fn ring(edit self, _frequency: F64, delay: F64, seconds: F64) {
    @endings.push(Clock.now() + (Duration.from_float_seconds(delay + seconds) else panic("finite")))
  }
}

with test_tabs, Speaker = FakeSpeaker {}

// How many notes are ringing, or waiting their turn.
fn notes_left() -> Int { Speaker.endings.count(ending => ending > Clock.now()) }

fn shows_muted(tab: BrowserTab) -> Bool { tab.attribute("Mute", "aria-pressed") == "true" }

test "hatching rings a short chime" {
  _ = hatch()
  expect notes_left() == 4
  wait(2s)
  expect notes_left() == 0
}

test "the flight has a tune of nine notes, one after another" {
  _ = open_in(:flight)
  expect notes_left() == 9
  wait(3s)
  expect notes_left() == 4
}

test "M on the title silences the first chime, and lasts through a reload" {
  tab = open_game()
  tab.press("m")
  expect shows_muted(tab)
  tab.click("Hatch")
  expect tab.is_visible("Summer 1 of 7") and Speaker.endings.is_empty()
  tab.reload()
  expect shows_muted(tab)
}

test "in a pause, a finger mutes and a held M unmutes, and the game stays paused" {
  tab = hatch()
  tab.click("Pause")
  tab.tap("Mute")
  wait(2s)
  expect shows_muted(tab)
  expect tab.is_visible(role(:dialog, "Paused")) and panel(tab, "Calendar")[0] == "June 15"
  tab.key_down("m")
  for _ in 0..3 {
    expect not shows_muted(tab)
    tab.key_repeat("m")
  }

  tab.key_up("m")
  wait(2s)
  expect not shows_muted(tab)
  expect tab.is_visible(role(:dialog, "Paused")) and panel(tab, "Calendar")[0] == "June 15"
}

test "M ends the flight's tune for good, and the moth flies on" {
  tab = open_saved(summers_in_place(7)
    .map(it => Season { ..it, trail: List.filled(11, it.end.place) }))
  tab.click("Continue from winter 7")
  tab.click("Take wing")
  wait(500ms)
  expect notes_left() == 9
  tab.press("m")
  expect notes_left() == 0
  tab.press("m")
  expect notes_left() == 0 and not shows_muted(tab)
  wait(3s)
  expect notes_left() == 0 and tab.texts(css(".caption p")) == ["Back over summer 7: 31 leaves"]
}
