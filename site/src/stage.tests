// What the canvas shows, and the gestures that are made on it.
import test_tabs { BrowserTab, TestColor, css, role, wait }
import ./helpers {
  after_ticks, color_near_middle, color_on_map, crawling, hatch, hatch_by_touch, hatching_place,
  hold, is_curled, leaves, open_summer, resting, saved_summer, snow_here,
}
import ./rules/life { Life }
import ./rules/tundra { Tundra }

with test_tabs

fn is_leaf_green(color: TestColor) -> Bool { color.g > color.r + 25 and color.g > color.b + 70 }
fn is_snow_white(color: TestColor) -> Bool { color.r > 140 and color.g > 150 and color.b > 190 }

fn color_at_offset(tab: BrowserTab, offset: Vector) -> TestColor {
  color_near_middle(tab, 0.7 * offset.x, 0.7 * offset.y)
}

test "the leaves that are drawn are the ones that haven't been counted" {
  tundra = Tundra(7)
  willow = tundra.willows.first_where(it => tundra.land.snow_depth(it.root) == 0)
    else panic("one grows on a ridge")

  // It wakes just west of the westernmost leaf, with its tail lying away from the rest.
  first = willow.leaves.min_by(leaf => leaf.place.x.to_int_clamped()) else panic("it has leaves")
  place = first.place - Vector { x: 20.0 }
  tab = open_summer([saved_summer(place: place, leaves: 0)], thaw: "June 2")
  wait(5s)
  in_reach = willow.leaves.count(leaf => leaf.place.distance_to(place) < 25.0)
  expect leaves(tab) == in_reach and in_reach >= 1
  for leaf in willow.leaves {
    is_drawn = is_leaf_green(color_at_offset(tab, leaf.place - place))
    expect is_drawn == (leaf.place.distance_to(place) >= 25.0)
  }
}

test "a leaf that's been eaten stays gone from the picture, after the caterpillar has moved on" {
  model = after_ticks(after_ticks(Life(Tundra(7)), 60 * 7, crawling), 60 * 3, resting)
  tab = hatch()
  hold(tab, "up", 7s)
  wait(3s)
  expect leaves(tab) == model.summer.leaf_count()

  // These are on the screen, and hidden by neither snow, the caterpillar nor its sundial.
  var gone = 0, left = 0
  for id, leaf in model.tundra.leaves {
    offset = leaf.place - model.summer.caterpillar.place
    is_buried = model.tundra.land.is_snowy(leaf.place, model.summer.tick)
    if is_buried or not (95.0 < offset.length() < 300.0) { continue }
    is_eaten = model.summer.eaten.has(id)
    expect is_leaf_green(color_at_offset(tab, offset)) == not is_eaten
    if is_eaten { gone += 1 } else { left += 1 }
  }

  expect gone >= 2 and left >= 2
}

test "snow is drawn until the day that it melts" {
  tundra = Tundra(7)
  drift = Vector { x: -20.0, y: 130.0 }
  expect tundra.land.snow_depth(tundra.hatching.place + drift) == 123
  tab = hatch()

  // That much lasts for nearly 31 days, of which 14 have gone when the caterpillar hatches.
  wait(15s)
  expect is_snow_white(color_at_offset(tab, drift))
  wait(3s)
  expect not is_snow_white(color_at_offset(tab, drift))
}

test "Space rolls it down into deeper snow, even when a button has the focus" {
  tab = hatch()
  tab.focus("Pause")
  hold(tab, "space", 3s)
  expect snow_here(tab) > 80 and not tab.is_visible(role(:dialog, "Paused"))
}

test "a finger leads it, until the touch is interrupted" {
  tab = hatch_by_touch(width: 440, height: 440)
  wait(2s)
  tab.finger_down(role(:img, helpers.stage), 400.0, 220.0)
  wait(3s)
  expect leaves(tab) > 0
  tab.cancel_touch()
  stopped_at = snow_here(tab)
  wait(3s)
  expect snow_here(tab) == stopped_at
}

test "a finger goes on leading it after another has brushed the screen" {
  tab = hatch()
  wait(2s)
  tab.finger_down(role(:img, helpers.stage), 400.0, 220.0)
  tab.finger_down(role(:img, helpers.stage), 220.0, 60.0, finger: 2)
  tab.finger_up(finger: 2)
  wait(3s)
  expect leaves(tab) > 0
}

// Whether the map's mark is on ground well to the west of where it hatched.
fn is_marked_west(tab: BrowserTab) -> Bool {
  mark = TestColor { r: 255, g: 106, b: 31, a: 255 }
  [100.0, 180.0, 260.0, 340.0].any(x => color_on_map(tab, hatching_place() - Vector { x }) == mark)
}

test "the later of two spreading fingers leads it, and neither lets go" {
  tab = hatch()
  wait(2s)
  tab.finger_down(css("#stage"), 180.0, 220.0)
  tab.finger_down(css("#stage"), 260.0, 220.0, finger: 2)
  tab.finger_move(css("#stage"), 40.0, 220.0)
  tab.finger_move(css("#stage"), 400.0, 220.0, finger: 2)
  wait(3s)
  expect leaves(tab) > 0 and not is_marked_west(tab)
  tab.finger_up(finger: 2)
  wait(8s)
  expect is_marked_west(tab)
}

test "it stays curled until the last finger leaves the curl button" {
  tab = hatch()
  (first, last) = each((1, 2), (2, 1))
  tab.finger_down("Hold to curl", 15.0, 15.0)
  tab.finger_down("Hold to curl", 60.0, 15.0, finger: 2)
  tab.finger_up(finger: first)
  wait(1s)
  expect is_curled(tab)
  tab.finger_up(finger: last)
  wait(1s)
  expect not is_curled(tab)
}

test "random clicks and keys break nothing" {
  set_time_limit(120s)
  tab = hatch()
  tab.run_random_steps(30)
  expect tab.count(role(:img, helpers.stage)) == 1
}

fn is_body_dark(color: TestColor) -> Bool { color.r < 80 and color.g < 50 and color.b < 50 }

// How many pixels its body reaches behind its head, after an earlier summer.
fn drawn_length(leaves: Size, growth: Size) -> Int {
  tab = open_summer([saved_summer(place: hatching_place(), leaves: leaves, growth: growth)])
  wait(4s)
  var length = 0
  for x in 30..90 by 2 {
    if is_body_dark(color_near_middle(tab, -F64(x), 0.0)) { length = x }
  }

  tab.close()
  length
}

test "its drawn size follows its moults, and not its leaves" {
  set_time_limit(180s)
  hatchling = drawn_length(0, 0)
  expect drawn_length(199, 199) == hatchling
  expect hatchling < drawn_length(40, 200) < drawn_length(300, 1200)
}
