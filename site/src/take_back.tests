// Taking back a roll, in the page. At four frames a second, each frame is a quarter of a day.
import test_tabs { BrowserTab, css, wait }
import ./helpers { color_near_middle, degrees, hatch, hold, leaves, open_in, panel, snow_here }

with test_tabs

fn date(tab: BrowserTab) -> Text { panel(tab, "Calendar")[0] }

fn is_curled(tab: BrowserTab) -> Bool { tab.attribute(css(".curl"), "aria-pressed") == "true" }

// Presses B, and returns whether the panels changed.
fn b_does_something(tab: BrowserTab) -> Bool {
  before = tab.screen()
  tab.press("b")
  tab.screen() != before
}

test "B takes back a roll from the first moment, and a key that's still down counts as let go" {
  set_time_limit(120s)
  tab = hatch()
  key = each("space", "down", "s")
  tab.key_down(key)
  wait(3s)
  expect date(tab) == "June 18" and snow_here(tab) > 110 and is_curled(tab)
  tab.press("b")
  expect date(tab) == "June 15" and degrees(tab) == 3 and snow_here(tab) == 55
  expect not is_curled(tab)
  for _ in 0..4 {
    tab.key_repeat(key)
    wait(250ms)
    expect snow_here(tab) == 55 and not is_curled(tab)
  }

  expect date(tab) == "June 16"
  tab.key_up(key)
  hold(tab, key, 3s)
  expect snow_here(tab) > 110
}

test "a curl key stays let go through a pause, and when another is pressed anew" {
  set_time_limit(120s)
  tab = hatch()
  tab.key_down("space")
  wait(1s)
  for key in ["p", "escape", "b", "s", "p", "escape"] { tab.press(key) }
  tab.key_repeat("space")
  wait(500ms)
  expect date(tab) == "June 15" and not is_curled(tab)

  // A key that's pressed during a pause is pressed anew.
  tab.press("p")
  tab.key_down("down")
  tab.click("Resume")
  tab.key_repeat("down")
  wait(500ms)
  expect is_curled(tab)
}

test "a key that's held to crawl goes on working after a take-back" {
  tab = hatch()
  tab.key_down("up")
  hold(tab, "space", 1s)
  expect b_does_something(tab)
  wait(8s)
  expect leaves(tab) > 0
}

test "B goes back to where the latest roll began, and only once" {
  set_time_limit(120s)
  tab = hatch()
  hold(tab, "up", 10s)
  start = snow_here(tab)
  expect date(tab) == "June 25" and not b_does_something(tab)
  hold(tab, "space", 1s)
  wait(1s)
  (snow, warmth) = (snow_here(tab), degrees(tab))
  expect date(tab) == "June 27" and snow != start
  hold(tab, "space", 2s)
  expect snow_here(tab) != snow
  tab.press("b")
  expect date(tab) == "June 27" and snow_here(tab) == snow and degrees(tab) == warmth
  expect not b_does_something(tab)
  hold(tab, "space", 2s)
  expect not b_does_something(tab)
}

test "a leaf that's eaten after the roll stays counted, and the picture goes on" {
  set_time_limit(120s)
  tab = hatch()
  tab.key_down("up")
  while leaves(tab) == 0 { wait(250ms) }
  hold(tab, "space", 250ms)
  before = leaves(tab)
  wait(2500ms)
  tab.key_up("up")
  (eaten, growth) = (leaves(tab), panel(tab, "Growth"))
  expect eaten > before and b_does_something(tab)
  expect leaves(tab) == eaten and panel(tab, "Growth") == growth
  day = date(tab)
  wait(1s)
  expect date(tab) != day
}

test "a take-back to the thaw shows the caterpillar, and not the winter's blizzard again" {
  tab = open_in(:playing)
  hold(tab, "space", 1s)
  tab.press("b")
  wait(250ms)
  expect date(tab) == "June 15" and color_near_middle(tab, -150.0, -20.0).b < 150
}
