// Steering and curling by keys, the mouse and fingers. What a pause or a take-back does to them is
// in pausing.tests and take_back.tests, and test/controls.py has what a page test can't press.
import test_tabs { BrowserTab, css, role, wait }
import ./helpers {
  color_on_map, date, degrees, hatch, hatch_by_touch, hatching_place, hold, is_curled, leaves,
  map_mark, open_saved, panel, snow_here, stage, stored_text, summers_in_place,
}

with test_tabs

test "turning broadside warms it faster than facing the sun" {
  set_time_limit(120s)
  (broadside, end_on) = (hatch(), hatch())

  // It hatches facing east, with the sun in the southeast.
  hold(broadside, "left", 250ms)
  hold(end_on, "right", 250ms)
  wait(2s)
  expect degrees(broadside) >= 18 and degrees(end_on) <= 10
  expect end_on.is_visible("Turn side-on to the sun, along the dotted line.")
}

test "crawling into the willow ahead eats some of it" {
  tab = hatch()
  wait(2s)
  hold(tab, each("up", "w"), 3s)
  expect leaves(tab) >= 3 and panel(tab, "Leaves")[1] == "{leaves(tab)} in all"
}

test "the letters steer and curl as the arrows do" {
  set_time_limit(120s)
  tab = hatch()

  // As above, a turn to the left brings it broadside, and one to the right faces the sun.
  key = each("a", "d")
  hold(tab, key, 250ms)
  wait(2s)
  expect if key == "a" { degrees(tab) >= 18 } else { degrees(tab) <= 10 }
  tab.key_down(if key == "a" { "s" } else { "down" })
  wait(500ms)
  expect is_curled(tab)
}

test "left and right together cancel, so it crawls just as it does with neither" {
  set_time_limit(180s)
  tab = hatch()
  turns: List<Text> = each([], ["left", "right"], ["a", "d"])
  for key in turns + ["up"] { tab.key_down(key) }
  wait(14s)
  expect date(tab) == "June 29" and leaves(tab) == 4 and panel(tab, "Growth")[0] == "20"
  expect degrees(tab) == 8 and snow_here(tab) == 26
}

// A crawl from where it hatches reaches other snow, and a leaf, in this long.
fn stays_put(tab: BrowserTab) -> Bool {
  wait(4s)
  snow_here(tab) == 55 and leaves(tab) == 0
}

test "a crawl key does nothing while Ctrl, Alt or Meta is down" {
  set_time_limit(120s)
  tab = hatch()
  modifier = each("ctrl", "alt", "meta")
  for key in [modifier, "up"] { tab.key_down(key) }
  expect stays_put(tab)
  for key in ["up", modifier] { tab.key_up(key) }
  tab.key_down("up")
  expect not stays_put(tab)
}

test "Space rolls it down into deeper snow, even when a button has the focus" {
  tab = hatch()
  tab.focus("Pause")
  hold(tab, "space", 3s)
  expect snow_here(tab) > 80 and not tab.is_visible(role(:dialog, "Paused"))
}

test "Space that's still held from a roll doesn't skip the winter, but a fresh press does" {
  tab = open_saved(summers_in_place(1))
  tab.key_down("space")
  tab.click("Continue from winter 1")
  tab.key_repeat("space")
  tab.key_up("space")
  expect tab.is_visible("Winter 1 of 7")
  tab.press("space")
  expect tab.is_visible("Summer 2 of 7")
}

test "a Space that's still held doesn't agree to start over" {
  tab = open_saved(summers_in_place(1))
  saved = stored_text(tab)
  tab.key_down("space")
  tab.click("Start over")
  tab.key_repeat("space")
  tab.key_up("space")
  expect tab.is_visible("Continue from winter 1") and stored_text(tab) == saved
}

test "a press far away crawls there, and one close by only turns" {
  tab = hatch()

  // The camera takes a moment to bring it from beside the title to the middle.
  wait(2s)
  start = snow_here(tab)
  tab.point_at(role(:img, stage), 240.0, 225.0)
  tab.pointer_down()
  wait(2s)
  expect snow_here(tab) == start
  tab.point_at(role(:img, stage), 400.0, 220.0)
  wait(4s)
  expect leaves(tab) > 0
  tab.pointer_up()
  stopped_at = snow_here(tab)
  wait(2s)
  expect snow_here(tab) == stopped_at
}

test "the mouse outranks a crawl key, and a curl key outranks both" {
  set_time_limit(120s)
  tab = hatch()
  wait(2s)
  tab.point_at(role(:img, stage), 245.0, 220.0)
  tab.pointer_down()
  expect stays_put(tab)
  tab.key_down("up")
  expect stays_put(tab) and not is_curled(tab)
  tab.key_down("space")
  wait(250ms)
  expect is_curled(tab)
}

test "the curl button curls it only while it's held" {
  tab = hatch()
  tab.point_at("Hold to curl", 10.0, 10.0)
  tab.pointer_down()
  wait(1s)
  expect is_curled(tab)
  tab.pointer_up()
  wait(1s)
  expect not is_curled(tab)
}

test "the mouse lets go of the curl button by sliding off, and sliding back doesn't press it" {
  tab = hatch()
  tab.point_at("Hold to curl", 15.0, 15.0)
  tab.pointer_down()
  wait(500ms)
  expect is_curled(tab)
  for y in [-90.0, 15.0] {
    tab.point_at("Hold to curl", 15.0, y)
    wait(500ms)
    expect not is_curled(tab)
  }
}

test "a finger that slides off the curl button keeps it curled" {
  tab = hatch_by_touch()
  tab.finger_down("Hold to curl", 15.0, 15.0)
  tab.finger_move("Hold to curl", 15.0, -90.0)
  wait(1s)
  expect is_curled(tab)
  tab.finger_up()
  wait(500ms)
  expect not is_curled(tab)
}

test "a finger leads it, until the touch is interrupted" {
  tab = hatch_by_touch(width: 440, height: 440)
  wait(2s)
  tab.finger_down(role(:img, stage), 400.0, 220.0)
  wait(3s)
  expect leaves(tab) > 0
  tab.cancel_touch()
  stopped_at = snow_here(tab)
  wait(3s)
  expect snow_here(tab) == stopped_at
}

test "a finger goes on leading it after another has brushed the screen" {
  tab = hatch()
  wait(2s)
  tab.finger_down(role(:img, stage), 400.0, 220.0)
  tab.finger_down(role(:img, stage), 220.0, 60.0, finger: 2)
  tab.finger_up(finger: 2)
  wait(3s)
  expect leaves(tab) > 0
}

// Whether the map's mark is on ground well to the west of where it hatched.
fn is_marked_west(tab: BrowserTab) -> Bool {
  [100.0, 180.0, 260.0, 340.0].any(
    x => color_on_map(tab, hatching_place() - Vector { x }) == map_mark
  )
}

test "the later of two spreading fingers leads it, and neither lets go" {
  tab = hatch()
  wait(2s)
  tab.finger_down(css("#stage"), 180.0, 220.0)
  tab.finger_down(css("#stage"), 260.0, 220.0, finger: 2)
  tab.finger_move(css("#stage"), 40.0, 220.0)
  tab.finger_move(css("#stage"), 400.0, 220.0, finger: 2)
  wait(3s)
  expect leaves(tab) > 0 and not is_marked_west(tab)
  tab.finger_up(finger: 2)
  wait(8s)
  expect is_marked_west(tab)
}

test "it stays curled until the last finger leaves the curl button" {
  tab = hatch()
  (first, last) = each((1, 2), (2, 1))
  tab.finger_down("Hold to curl", 15.0, 15.0)
  tab.finger_down("Hold to curl", 60.0, 15.0, finger: 2)
  tab.finger_up(finger: first)
  wait(1s)
  expect is_curled(tab)
  tab.finger_up(finger: last)
  wait(1s)
  expect not is_curled(tab)
}
