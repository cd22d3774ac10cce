// Turning the sound off. A tap on Mute beside another finger is in taps.tests, with those on Pause.
import test_tabs { BrowserTab, css, role, wait }
import ./chimes { FakeSpeaker, notes_left, notes_rung }
import ./game { Phase }
import ./helpers {
  date, figures, go_to_summer, hatch, hatch_by_touch, hatching_place, is_muted, open_flight,
  open_game, open_in, open_saved, saved_summer, summers_in_place, wait_for_winter,
}
import ./speaker { Speaker }

with test_tabs, Speaker = FakeSpeaker {}

test "muting is remembered" {
  tab = hatch()
  expect not is_muted(tab)
  tab.click("Mute")
  tab.reload()
  tab.click("Hatch")
  expect is_muted(tab)
  tab.press("m")
  expect not is_muted(tab)
}

test "a click, or Enter when it has the focus, changes Mute just once" {
  tab = hatch_by_touch()
  tab.click("Mute")
  expect is_muted(tab)
  tab.press_in("Mute", "enter")
  expect not is_muted(tab)
}

test "M on the title silences the first chime, and lasts through a reload" {
  tab = open_game()
  tab.press("m")
  expect is_muted(tab)
  tab.click("Hatch")
  expect tab.is_visible("Summer 1 of 7") and notes_rung() == 0
  tab.reload()
  expect is_muted(tab)
}

test "in a pause, a finger mutes and a held M unmutes, and the game stays paused" {
  tab = hatch()
  tab.click("Pause")
  tab.tap("Mute")
  wait(2s)
  expect is_muted(tab)
  expect tab.is_visible(role(:dialog, "Paused")) and date(tab) == "June 15"
  tab.key_down("m")
  for _ in 0..3 {
    expect not is_muted(tab)
    tab.key_repeat("m")
  }

  tab.key_up("m")
  wait(2s)
  expect not is_muted(tab)
  expect tab.is_visible(role(:dialog, "Paused")) and date(tab) == "June 15"
}

test "M ends the flight's tune for good, and the moth flies on" {
  start = hatching_place()
  summer = saved_summer(place: start, leaves: 31, trail: List.filled(11, start))
  tab = open_flight(List.filled(7, summer))
  wait(500ms)
  expect notes_left() == 9
  tab.press("m")
  expect notes_left() == 0
  tab.press("m")
  expect notes_left() == 0 and not is_muted(tab)
  wait(3s)
  expect notes_left() == 0 and tab.texts(css(".caption p")) == ["Back over summer 7: 31 leaves"]
}

// There's a screen for each phase, and two more that ask about starting over.
fn open_each_screen() -> BrowserTab {
  phase = each(Phase.all)
  tab = open_in(phase)
  if phase is :title | :paused and each(false, true) { tab.click("Start over") }
  tab
}

type Switch = key | held_key | finger | mouse | other_tab

fn flip(tab: BrowserTab, switch: Switch) {
  match switch {
    :key => tab.press("m")
    :held_key => {
      tab.key_down("m")
      tab.key_repeat("m")
      tab.key_up("m")
    }
    :finger => tab.tap("Mute")
    :mouse => tab.click("Mute")
    :other_tab => tab.store(:local, "muted", "{not is_muted(tab)}")
  }
}

test "on every screen, every way of muting brings silence and does nothing else" {
  set_time_limit(300s)
  tab = open_each_screen()
  (screen, focus) = (tab.screen(), tab.texts(css(":focus")))
  for switch in Switch.all {
    // This stands for a tune that's still ringing.
    Speaker.ring(440.0, 0.0, 60.0)
    flip(tab, switch)
    expect is_muted(tab) and notes_left() == 0
    expect tab.screen() == screen.replace("[Mute]", "[Mute, on]")
    flip(tab, switch)
    expect not is_muted(tab) and notes_left() == 0
    expect tab.screen() == screen and tab.texts(css(":focus")) == focus
  }
}

test "on every screen of a phone, the mute button fits a finger and covers nothing" {
  set_time_limit(300s)
  tab = open_each_screen()
  for (width, height) in [(320, 480), (360, 640), (390, 844), (480, 320), (568, 320), (740, 360)] {
    tab.resize(width, height)
    button = tab.bounding_box("Mute")
    expect button.width >= 44.0 and button.height >= 44.0
    expect button.x >= 0.0 and button.x + button.width <= F64(width)
    expect button.y >= 0.0 and button.y + button.height <= F64(height)

    // All the words and the other buttons are on panels or in dialogs.
    expect tab.bounding_boxes(css(".panel, dialog")).filter(box => box.overlaps(button)) == [button]
  }
}

test "nothing sounds from a thaw to the flight while it's muted, and a new tune does afterward" {
  set_time_limit(300s)
  tab = open_saved(summers_in_place(6))
  tab.press("m")
  go_to_summer(tab, winter: 6)
  tab.key_down("up")
  wait_for_winter(tab)
  tab.key_up("up")
  expect figures(tab)[0] != "0"
  tab.click("Take wing")
  tab.click("Skip")
  expect notes_rung() == 0
  tab.press("m")
  tab.click("Fly again")
  expect notes_left() == 9
}
