// A pause changes nothing about the summer. At four frames a second, a frame is a quarter of a day.
import test_tabs { BrowserTab, wait }
import ./helpers {
  date, degrees, expect_straight_crawl_to_be_saved, figures, hatch, hatch_by_touch, is_curled,
  snow_here, tap_with, wait_for_winter,
}

with test_tabs

// Space is down all the while, and repeats as a keyboard's does.
fn wait_repeating(tab: BrowserTab, frames: Int, is_ball: Bool) {
  for _ in 0..frames {
    wait(250ms)
    tab.key_repeat("space")
    expect is_curled(tab) == is_ball
  }
}

fn is_back_at_thaw(tab: BrowserTab) -> Bool {
  date(tab) == "June 15" and degrees(tab) == 3 and snow_here(tab) == 55
}

test "a roll goes on through a pause by clicks, with Space repeating" {
  tab = hatch()
  tab.key_down("space")
  wait_repeating(tab, 5, true)
  tab.click("Pause")
  wait_repeating(tab, 3, true)
  tab.click("Resume")
  wait_repeating(tab, 4, true)
  tab.press("b")
  expect is_back_at_thaw(tab)
}

test "a roll goes on through P and Escape, after which Space doesn't repeat" {
  tab = hatch()
  tab.key_down("space")
  wait(1250ms)
  for key in ["p", "escape"] { tab.press(key) }
  wait(1s)
  expect is_curled(tab)
  tab.press("b")
  expect is_back_at_thaw(tab)
}

test "a roll goes on under one finger, while another taps Pause, Resume and Take back" {
  tab = hatch_by_touch()
  tab.finger_down("Hold to curl", 15.0, 15.0)
  wait(1250ms)
  for button in ["Pause", "Resume"] { tap_with(tab, button, finger: 2) }
  wait(1s)
  expect is_curled(tab)
  tap_with(tab, "Take back", finger: 2)
  expect is_back_at_thaw(tab)
}

test "Space that's let go during a pause uncurls it on resuming" {
  tab = hatch()
  tab.key_down("space")
  wait(1250ms)
  tab.click("Pause")
  tab.key_up("space")
  tab.click("Resume")
  wait(2500ms)
  expect not is_curled(tab)
  tab.press("b")
  expect is_back_at_thaw(tab)
}

test "leaving the window lets go of Space until it's pressed anew, even during a pause" {
  set_time_limit(120s)
  tab = hatch()
  tab.key_down("space")
  wait_repeating(tab, 5, true)
  if each(false, true) { tab.click("Pause") }
  tab.hide()
  tab.show()
  tab.key_repeat("space")
  tab.click("Resume")
  wait_repeating(tab, 6, false)
  tab.press("b")
  expect is_back_at_thaw(tab)
  tab.key_up("space")
  tab.key_down("space")
  wait_repeating(tab, 1, true)
}

test "Space that a take-back let go of stays let go through a pause" {
  tab = hatch()
  tab.key_down("space")
  wait_repeating(tab, 4, true)
  tab.press("b")
  for button in ["Pause", "Resume"] {
    tab.click(button)
    wait_repeating(tab, 3, false)
  }

  tab.key_up("space")
  tab.key_down("space")
  wait_repeating(tab, 1, true)
}

test "a crawl that's held through a pause makes the same summer as one with no pause" {
  set_time_limit(180s)
  tab = hatch()
  tab.key_down("up")
  wait(5s)
  expect date(tab) == "June 20"
  for key in ["p", "escape"] { tab.press(key) }
  wait_for_winter(tab)
  expect figures(tab) == ["7", "26", "0 cm", "June 1"]
  expect_straight_crawl_to_be_saved(tab)
}
