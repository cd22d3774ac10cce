// Taking back a roll, in the page. At four frames a second, each frame is a quarter of a day.
import test_tabs { BrowserTab, css, wait }
import ./helpers {
  after_ticks, date, degrees, expect_straight_crawl_to_be_saved, figures, hatch, hatch_by_touch,
  hold, is_body_at, is_curled, leaves, neck, open_in, panel, resting, snow_here, wait_for_date,
  wait_for_winter,
}
import ./rules/life { Life }
import ./rules/tundra { Tundra }

with test_tabs

fn is_offered(tab: BrowserTab) -> Bool { tab.count(css(".take-back")) == 1 }

// Presses B, and returns whether the panels changed.
fn b_does_something(tab: BrowserTab) -> Bool {
  before = tab.screen()
  tab.press("b")
  tab.screen() != before
}

test "B takes back a roll from the first moment, and a key that's still down counts as let go" {
  set_time_limit(120s)
  tab = hatch()
  key = each("space", "down", "s")
  tab.key_down(key)
  wait(3s)
  expect date(tab) == "June 18" and snow_here(tab) > 110 and is_curled(tab)
  tab.press("b")
  expect date(tab) == "June 15" and degrees(tab) == 3 and snow_here(tab) == 55
  expect not is_curled(tab)
  for _ in 0..4 {
    tab.key_repeat(key)
    wait(250ms)
    expect snow_here(tab) == 55 and not is_curled(tab)
  }

  expect date(tab) == "June 16"
  tab.key_up(key)
  hold(tab, key, 3s)
  expect snow_here(tab) > 110
}

test "a key that's held to crawl goes on working after a take-back" {
  tab = hatch()
  tab.key_down("up")
  hold(tab, "space", 1s)
  expect b_does_something(tab)
  wait(8s)
  expect leaves(tab) > 0
}

test "B goes back to where the latest roll began, once a summer" {
  set_time_limit(180s)
  tab = hatch()
  hold(tab, "up", 10s)
  start = snow_here(tab)
  expect date(tab) == "June 25" and not b_does_something(tab)
  hold(tab, "space", 1s)
  wait(1s)
  (snow, warmth) = (snow_here(tab), degrees(tab))
  expect date(tab) == "June 27" and snow != start
  hold(tab, "space", 2s)
  expect snow_here(tab) != snow
  tab.press("b")
  expect date(tab) == "June 27" and snow_here(tab) == snow and degrees(tab) == warmth
  expect not b_does_something(tab)
  hold(tab, "space", 2s)
  expect not is_offered(tab) and not b_does_something(tab)
  wait_for_winter(tab)
  tab.click(css(".winter button"))
  hold(tab, "space", 1s)
  expect is_offered(tab) and b_does_something(tab)
}

test "a leaf that's eaten after the roll stays counted, and the picture goes on" {
  set_time_limit(120s)
  tab = hatch()
  tab.key_down("up")
  while leaves(tab) == 0 { wait(250ms) }
  hold(tab, "space", 250ms)
  before = leaves(tab)
  wait(2500ms)
  tab.key_up("up")
  (eaten, growth) = (leaves(tab), panel(tab, "Growth"))
  expect eaten > before and b_does_something(tab)
  expect leaves(tab) == eaten and panel(tab, "Growth") == growth
  day = date(tab)
  wait(1s)
  expect date(tab) != day
}

test "a take-back to the thaw shows the caterpillar, and not the winter's blizzard again" {
  tab = open_in(:playing)
  hold(tab, "space", 1s)
  tab.press("b")
  wait(250ms)
  expect date(tab) == "June 15" and is_body_at(tab, -neck)
}

test "a summer whose roll is taken back ends as if it had never curled up" {
  set_time_limit(180s)
  tab = hatch()
  hold(tab, "up", 14s)
  expect date(tab) == "June 29" and snow_here(tab) == 26
  hold(tab, "space", 3s)
  wait(2s)
  expect date(tab) == "July 4" and tab.is_visible("A sweet leaf gives 2")
  tab.click("Take back")
  expect date(tab) == "June 29" and degrees(tab) == 8 and snow_here(tab) == 26
  expect tab.is_visible("A sweet leaf gives 5") and not is_offered(tab)
  tab.key_down("up")
  wait_for_winter(tab)
  expect figures(tab) == ["7", "26", "0 cm", "June 1"]
  expect_straight_crawl_to_be_saved(tab)
}

test "the button stays for three days after it uncurls, which a pause doesn't use up" {
  set_time_limit(180s)
  tab = hatch()
  hold(tab, "up", 10s)
  expect not is_offered(tab)
  hold(tab, "space", 3s)
  wait(2500ms)
  expect is_offered(tab)
  tab.press("p")
  wait(1m)
  expect not b_does_something(tab)
  tab.click("Resume")
  expect is_offered(tab) and date(tab) == "June 30"
  wait(1s)
  expect not is_offered(tab) and not b_does_something(tab)
}

fn wake_for_second_summer(tab: BrowserTab) {
  tab.click("Wake on June 15")
  hold(tab, "space", 1s)
  expect is_offered(tab) and b_does_something(tab)
  hold(tab, "space", 1s)
  expect not is_offered(tab) and not b_does_something(tab)
}

test "an unused take-back isn't carried over, and a reload gives the summer its one again" {
  set_time_limit(180s)
  tab = hatch()
  wait_for_winter(tab)
  wake_for_second_summer(tab)
  tab.reload()
  tab.click("Continue from winter 1")
  wake_for_second_summer(tab)
}

test "the frost ends the offer, even for a ball" {
  set_time_limit(180s)
  tab = hatch()
  wait_for_date(tab, "August 8")
  tab.key_down("space")
  wait(1s)
  expect is_offered(tab)
  wait(1250ms)
  expect tab.count(css(".hud, .winter")) == 0 and not b_does_something(tab)
  wait_for_winter(tab)
  expect not b_does_something(tab)
  tab.key_up("space")
  tab.click(css(".winter button"))
  wait(1s)
  expect tab.is_visible("Summer 2 of 7") and not is_offered(tab) and not b_does_something(tab)
  hold(tab, "space", 1s)
  expect b_does_something(tab)
}

test "one finger takes a roll back while another holds the curl button, and neither steers" {
  set_time_limit(180s)
  (width, height) = each((568, 320), (320, 568))
  tab = hatch_by_touch(width: width, height: height)
  tab.finger_down("Hold to curl", 15.0, 15.0)
  wait(3s)
  expect snow_here(tab) > 110
  tab.finger_down("Take back", 15.0, 15.0, finger: 2)
  expect date(tab) == "June 15" and not is_offered(tab)

  // The second finger lingers and slips, with nothing under it now but the tundra.
  tab.finger_move(css(".curl"), 20.0, -20.0, finger: 2)
  wait(1s)
  tab.finger_up(finger: 2)
  wait(1s)

  // Any turn would have changed how much sun it caught.
  model = after_ticks(Life(Tundra(7)), 120, resting)
  expect degrees(tab) == (model.summer.caterpillar.warmth + 500) / 1000
  expect snow_here(tab) == 55 and not is_curled(tab)
  tab.finger_up()
  tab.finger_down("Hold to curl", 15.0, 15.0)
  wait(1s)
  expect is_curled(tab)
}

test "the button can be pressed from the keyboard, and the keys work once it has gone" {
  tab = hatch()
  hold(tab, "space", 2s)
  tab.focus("Take back")
  tab.press("enter")
  expect date(tab) == "June 15" and snow_here(tab) == 55
  hold(tab, "space", 1s)
  expect is_curled(tab)
}

test "the picture cuts straight back, so that a finger that's leading it isn't misled" {
  tab = hatch()
  hold(tab, "space", 3s)
  tab.press("b")
  wait(250ms)
  expect is_body_at(tab, -neck)
}
