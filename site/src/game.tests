// Keeping time, pausing, saving and starting over.
import test_tabs { BrowserTab, role, wait }
import ./helpers {
  after_ticks, crawling, date, figures, go_to_summer, hatch, hatching_place, hold, is_muted,
  is_paused, leaves, open_saved, open_saved_text, open_winter, panel, saved_summer, snow_here,
  stored_text, summers_in_place,
}
import ./rules/life { Season }

with test_tabs

// The snow that it has reached after crawling for this many ticks, worked out without the page.
fn snow_after(winter: Season, ticks: Int) -> Int {
  after_ticks(Life(Tundra(7), seasons: [winter]), ticks, crawling).snow_here()
}

test "the calendar and the crawl keep their speed at any screen's frame rate" {
  set_time_limit(240s)

  // It wakes facing a drift to the south, so the snow shows how far it has crawled.
  winter = saved_summer(place: hatching_place(), heading: 1.6, leaves: 31)
  (least, most) = (snow_after(winter, 118), snow_after(winter, 122))
  expect snow_after(winter, 112) < least and most < snow_after(winter, 128)
  tab = open_winter([winter])
  tab.set_frame_rate(each(30, 60, 144))
  wait(250ms)
  tab.click("Wake on June 15")
  tab.key_down("up")
  wait(1950ms)
  expect date(tab) == "June 16"
  wait(50ms)
  tab.key_up("up")
  wait(50ms)
  expect date(tab) == "June 17"

  // A frame may straddle the key's press or its release.
  expect least <= snow_here(tab) <= most
}

test "a stall doesn't use up the summer" {
  tab = hatch()
  tab.set_frame_rate(1)
  wait(10s)
  expect date(tab) == "June 17"
}

test "the calendar stands still while the game is paused" {
  set_time_limit(120s)
  tab = hatch()
  match each("button", "p", "escape", "hide") {
    "button" => tab.click("Pause")
    "hide" => {
      tab.hide()
      tab.show()
    }
    key => tab.press(key)
  }

  wait(3s)
  expect tab.is_visible(role(:dialog, "Paused")) and date(tab) == "June 15"
  tab.click("Resume")
  wait(2500ms)
  expect date(tab) == "June 17"
}

test "a key that's let go during a pause doesn't stick, and the keys work afterward" {
  tab = hatch()
  tab.key_down("up")
  tab.press("p")
  tab.key_up("up")
  tab.press("escape")
  wait(3s)
  expect snow_here(tab) == 55 and leaves(tab) == 0
  hold(tab, "up", 3s)
  expect leaves(tab) > 0
}

test "a reload in the middle of a summer goes back to the checkpoint" {
  tab = open_winter(summers_in_place(1))
  expect figures(tab) == ["31", "62", "55 cm", "June 15"]
  expect tab.is_visible("Your next summer will last 56 days, of a possible 70.")
  tab.click("Wake on June 15")
  wait(2s)
  hold(tab, "up", 3s)
  expect panel(tab, "Leaves")[1] == "{31 + leaves(tab)} in all" and leaves(tab) > 0
  tab.reload()
  go_to_summer(tab)
  expect panel(tab, "Leaves") == ["0", "31 in all"]
}

test "starting over asks first" {
  tab = open_saved(summers_in_place(1))
  tab.click("Start over")
  tab.click("Cancel")
  tab.reload()
  expect tab.is_visible("Continue from winter 1")
  tab.click("Start over")
  tab.click("Hatch again")
  expect tab.is_visible("Summer 1 of 7") and panel(tab, "Leaves") == ["0", "0 in all"]
  tab.reload()
  expect tab.is_visible("Hatch")
}

test "starting over from a pause asks first too" {
  tab = open_saved(summers_in_place(1))
  saved = stored_text(tab)
  go_to_summer(tab)
  hold(tab, "up", 3s)
  tab.click("Pause")
  tab.click("Start over")
  tab.click("Cancel")
  expect tab.is_visible("Summer 2 of 7") and stored_text(tab) == saved
  tab.click("Start over")
  tab.click("Hatch again")
  wait(1500ms)
  expect tab.is_visible("Summer 1 of 7") and date(tab) == "June 16"
}

test "a checkpoint that can't be read gives a new life" {
  tab = open_saved_text(`{"seed": -1, "seasons": 3}`)
  tab.click("Hatch")
  expect date(tab) == "June 15"
}

test "muting is remembered" {
  tab = hatch()
  expect not is_muted(tab)
  tab.click("Mute")
  tab.reload()
  tab.click("Hatch")
  expect is_muted(tab)
  tab.press("m")
  expect not is_muted(tab)
}

test "a key that's let go in another window doesn't stick" {
  tab = hatch()
  tab.key_down("up")
  tab.hide()
  tab.show()
  tab.click("Resume")
  wait(4s)
  expect snow_here(tab) == 55 and leaves(tab) == 0
}

test "Escape pauses even if it's held long enough to repeat" {
  tab = hatch()
  tab.key_down("escape")
  tab.key_repeat("escape")
  tab.key_up("escape")
  wait(3s)
  expect date(tab) == "June 15"
}

// The wait keeps the next click from counting as the second half of a double one.
fn click_pause_or_resume(tab: BrowserTab) {
  tab.click(if is_paused(tab) { "Resume" } else { "Pause" })
  wait(600ms)
}

fn switches(tab: BrowserTab) -> (Bool, Bool) { (is_paused(tab), is_muted(tab)) }

test "a key that's held counts as one press, even if the game is paused or resumed meanwhile" {
  set_time_limit(120s)
  tab = hatch()
  key = each("escape", "p", "m", "space", "enter")
  for (starts_paused, clicks) in [(false, false), (false, true), (true, false), (true, true)] {
    if is_paused(tab) != starts_paused { click_pause_or_resume(tab) }
    tab.key_down(key)
    if clicks { click_pause_or_resume(tab) }
    (was_paused, muted) = switches(tab)
    for _ in 0..3 {
      tab.key_repeat(key)
      expect switches(tab) == (was_paused, muted)
    }

    // A fresh press of Space works a button as it's let go.
    presses_resume = key == "space" and starts_paused and not clicks
    tab.key_up(key)
    expect switches(tab) == (was_paused and not presses_resume, muted)
  }
}
