// Pausing and leaving the window, and what each does to the keys and fingers that are down. At four
// frames a second, a frame is a quarter of a day.
import test_tabs { BrowserTab, css, role, wait }
import ./helpers {
  date, degrees, expect_straight_crawl_to_be_saved, figures, hatch, hatch_by_touch, hold, is_curled,
  is_muted, is_paused, leaves, snow_here, stored_text, tap_with, wait_for_winter,
}

with test_tabs

test "the calendar stands still while the game is paused" {
  set_time_limit(120s)
  tab = hatch()
  match each("button", "p", "escape", "hide") {
    "button" => tab.click("Pause")
    "hide" => {
      tab.hide()
      tab.show()
    }
    key => tab.press(key)
  }

  wait(3s)
  expect tab.is_visible(role(:dialog, "Paused")) and date(tab) == "June 15"
  tab.click("Resume")
  wait(2500ms)
  expect date(tab) == "June 17"
}

test "Escape pauses even if it's held long enough to repeat" {
  tab = hatch()
  tab.key_down("escape")
  tab.key_repeat("escape")
  tab.key_up("escape")
  wait(3s)
  expect date(tab) == "June 15"
}

// The wait keeps the next click from counting as the second half of a double one.
fn click_pause_or_resume(tab: BrowserTab) {
  tab.click(if is_paused(tab) { "Resume" } else { "Pause" })
  wait(600ms)
}

fn switches(tab: BrowserTab) -> (Bool, Bool) { (is_paused(tab), is_muted(tab)) }

test "a key that's held counts as one press, even if the game is paused or resumed meanwhile" {
  set_time_limit(120s)
  tab = hatch()
  key = each("escape", "p", "m", "space", "enter")
  for (starts_paused, clicks) in [(false, false), (false, true), (true, false), (true, true)] {
    if is_paused(tab) != starts_paused { click_pause_or_resume(tab) }
    tab.key_down(key)
    if clicks { click_pause_or_resume(tab) }
    (was_paused, muted) = switches(tab)
    for _ in 0..3 {
      tab.key_repeat(key)
      expect switches(tab) == (was_paused, muted)
    }

    // A fresh press of Space works a button as it's let go.
    presses_resume = key == "space" and starts_paused and not clicks
    tab.key_up(key)
    expect switches(tab) == (was_paused and not presses_resume, muted)
  }
}

test "a key that's let go during a pause doesn't stick, and the keys work afterward" {
  tab = hatch()
  tab.key_down("up")
  tab.press("p")
  tab.key_up("up")
  tab.press("escape")
  wait(3s)
  expect snow_here(tab) == 55 and leaves(tab) == 0
  hold(tab, "up", 3s)
  expect leaves(tab) > 0
}

test "a key that's let go in another window doesn't stick" {
  tab = hatch()
  tab.key_down("up")
  tab.hide()
  tab.show()
  tab.click("Resume")
  wait(4s)
  expect snow_here(tab) == 55 and leaves(tab) == 0
}

// Space is down all the while, and repeats as a keyboard's does.
fn wait_repeating(tab: BrowserTab, frames: Int, is_ball: Bool) {
  for _ in 0..frames {
    wait(250ms)
    tab.key_repeat("space")
    expect is_curled(tab) == is_ball
  }
}

fn is_back_at_thaw(tab: BrowserTab) -> Bool {
  date(tab) == "June 15" and degrees(tab) == 3 and snow_here(tab) == 55
}

test "a roll goes on through a pause by clicks, with Space repeating" {
  tab = hatch()
  tab.key_down("space")
  wait_repeating(tab, 5, true)
  tab.click("Pause")
  wait_repeating(tab, 3, true)
  tab.click("Resume")
  wait_repeating(tab, 4, true)
  tab.press("b")
  expect is_back_at_thaw(tab)
}

test "a roll goes on through P and Escape, after which Space doesn't repeat" {
  tab = hatch()
  tab.key_down("space")
  wait(1250ms)
  for key in ["p", "escape"] { tab.press(key) }
  wait(1s)
  expect is_curled(tab)
  tab.press("b")
  expect is_back_at_thaw(tab)
}

test "a roll goes on under one finger, while another taps Pause, Resume and Take back" {
  tab = hatch_by_touch()
  tab.finger_down("Hold to curl", 15.0, 15.0)
  wait(1250ms)
  for button in ["Pause", "Resume"] { tap_with(tab, button, finger: 2) }
  wait(1s)
  expect is_curled(tab)
  tap_with(tab, "Take back", finger: 2)
  expect is_back_at_thaw(tab)
}

test "Space that's let go during a pause uncurls it on resuming" {
  tab = hatch()
  tab.key_down("space")
  wait(1250ms)
  tab.click("Pause")
  tab.key_up("space")
  tab.click("Resume")
  wait(2500ms)
  expect not is_curled(tab)
  tab.press("b")
  expect is_back_at_thaw(tab)
}

test "leaving the window lets go of Space until it's pressed anew, even during a pause" {
  set_time_limit(120s)
  tab = hatch()
  tab.key_down("space")
  wait_repeating(tab, 5, true)
  if each(false, true) { tab.click("Pause") }
  tab.hide()
  tab.show()
  tab.key_repeat("space")
  tab.click("Resume")
  wait_repeating(tab, 6, false)
  tab.press("b")
  expect is_back_at_thaw(tab)
  tab.key_up("space")
  tab.key_down("space")
  wait_repeating(tab, 1, true)
}

test "Space that a take-back let go of stays let go through a pause" {
  tab = hatch()
  tab.key_down("space")
  wait_repeating(tab, 4, true)
  tab.press("b")
  for button in ["Pause", "Resume"] {
    tab.click(button)
    wait_repeating(tab, 3, false)
  }

  tab.key_up("space")
  tab.key_down("space")
  wait_repeating(tab, 1, true)
}

test "a curl key stays let go through a pause, and when another is pressed anew" {
  set_time_limit(120s)
  tab = hatch()
  tab.key_down("space")
  wait(1s)
  for key in ["p", "escape", "b", "s", "p", "escape"] { tab.press(key) }
  tab.key_repeat("space")
  wait(500ms)
  expect date(tab) == "June 15" and not is_curled(tab)

  // A key that's pressed during a pause is pressed anew.
  tab.press("p")
  tab.key_down("down")
  tab.click("Resume")
  tab.key_repeat("down")
  wait(500ms)
  expect is_curled(tab)
}

test "a crawl that's held through a pause makes the same summer as one with no pause" {
  set_time_limit(180s)
  tab = hatch()
  tab.key_down("up")
  wait(5s)
  expect date(tab) == "June 20"
  for key in ["p", "escape"] { tab.press(key) }
  wait_for_winter(tab)
  expect figures(tab) == ["7", "26", "0 cm", "June 1"]
  expect_straight_crawl_to_be_saved(tab)
}

type Hold =
  | crawl_key
  | turn_key
  | curl_key
  | finger_leads
  | mouse_leads
  | finger_curls
  | mouse_curls

// What becomes of it halfway through, which is when the pause comes.
type Change = stays | slides | lifts

table key_of(hold: Hold) -> Str? {
  :crawl_key => some("up")
  :turn_key  => some("left")
  :curl_key  => some("space")
  else       => none
}

// Where on the screen it's pressed.
fn place_of(tab: BrowserTab, hold: Hold) -> (F64, F64) {
  button = tab.bounding_box(css(".curl"))
  match hold {
    :finger_curls | :mouse_curls => (button.x + 15.0, button.y + 15.0)
    :finger_leads => (400.0, 170.0)
    else => (40.0, 170.0)
  }
}

fn begin(tab: BrowserTab, hold: Hold) {
  (x, y) = place_of(tab, hold)
  if key_of(hold) is some(key) {
    tab.key_down(key)
  } else if hold is :finger_leads | :finger_curls {
    tab.finger_down(css("main"), x, y)
  } else {
    tab.point_at(css("main"), x, y)
    tab.pointer_down()
  }
}

// A key repeats, since it can't slide. A step can only be aimed at what's in front.
fn slide(tab: BrowserTab, hold: Hold) {
  front = css(if is_paused(tab) { "dialog" } else { "main" })
  ((x, y), origin) = (place_of(tab, hold), tab.bounding_box(front))
  if key_of(hold) is some(key) {
    tab.key_repeat(key)
  } else if hold is :finger_leads | :finger_curls {
    tab.finger_move(front, x - origin.x, y + 90.0 - origin.y)
  } else {
    tab.point_at(front, x - origin.x, y + 90.0 - origin.y)
  }
}

fn lift(tab: BrowserTab, hold: Hold) {
  if key_of(hold) is some(key) {
    tab.key_up(key)
  } else if hold is :finger_leads | :finger_curls {
    tab.finger_up()
  } else {
    tab.pointer_up()
  }
}

// Plays a summer with every kind of hold, and returns what the panels showed, and then the save.
fn play_every_hold(has_pauses: Bool) -> List<Text> {
  tab = hatch()
  var seen = List<Text>()
  for change in Change.all {
    for hold in Hold.all {
      begin(tab, hold)
      wait(750ms)
      if has_pauses {
        tab.press("p")
        wait(500ms)
      }

      if change == :slides { slide(tab, hold) }
      if change == :lifts { lift(tab, hold) }
      if has_pauses { tab.press("escape") }
      wait(500ms)
      seen.push("{hold.name} {change.name}: {tab.screen()}")
      if change != :lifts { lift(tab, hold) }
      wait(250ms)
    }
  }

  wait_for_winter(tab)
  seen.push(stored_text(tab) else panic("it was saved"))
  tab.store(:local, "checkpoint", none)
  tab.close()
  seen
}

test "whatever is held, moved or let go during a pause, the summer is the same as with no pause" {
  set_time_limit(400s)
  (plain, paused) = (play_every_hold(false), play_every_hold(true))
  for i, expected in plain { expect paused[i] == expected }
}

test "a finger that lifts during a pause presses nothing that has come up under it" {
  tab = hatch_by_touch()
  tab.press("p")
  button = tab.bounding_box("Start over")
  tab.press("escape")
  tab.finger_down(css("#stage"), button.x + 15.0, button.y + 15.0)
  tab.press("p")
  tab.finger_up()
  expect is_paused(tab) and tab.count(css("dialog")) == 1
}

test "a key that's let go while Start over is asking counts as let go, and another stays held" {
  tab = hatch()
  for key in ["up", "s"] { tab.key_down(key) }
  wait(250ms)
  for button in ["Pause", "Start over"] { tab.click(button) }
  tab.key_up("s")
  for button in ["Cancel", "Resume"] { tab.click(button) }

  // Once the roll has died away, only a crawl can change the snow.
  wait(3s)
  snow = snow_here(tab)
  wait(3s)
  expect not is_curled(tab) and snow_here(tab) != snow
}
