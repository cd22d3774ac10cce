// What the canvas shows during a summer.
import test_tabs { BrowserTab, TestColor, wait }
import ./helpers {
  after_ticks, color_near_middle, crawling, hatch, hatching_place, hold, is_body_at, leaves, neck,
  open_summer, resting, saved_summer,
}
import ./rules/life { Life }
import ./rules/tundra { Tundra }

with test_tabs

fn is_leaf_green(color: TestColor) -> Bool { color.g > color.r + 25 and color.g > color.b + 70 }
fn is_snow_white(color: TestColor) -> Bool { color.r > 140 and color.g > 150 and color.b > 190 }

fn color_at_offset(tab: BrowserTab, offset: Vector) -> TestColor {
  color_near_middle(tab, 0.7 * offset.x, 0.7 * offset.y)
}

test "the caterpillar is drawn in the middle, and its tail swings round as it turns" {
  tab = hatch()
  wait(2s)
  expect is_body_at(tab, -neck) and not is_body_at(tab, 22.0)
  hold(tab, "left", 750ms)
  wait(2s)
  expect is_body_at(tab, neck) and not is_body_at(tab, -22.0)
}

test "the leaves that are drawn are the ones that haven't been counted" {
  tundra = Tundra(7)
  willow = tundra.willows.first_where(it => tundra.land.snow_depth(it.root) == 0)
    else panic("one grows on a ridge")

  // It wakes just west of the westernmost leaf, with its tail lying away from the rest.
  first = willow.leaves.min_by(leaf => leaf.place.x.to_int_clamped()) else panic("it has leaves")
  place = first.place - Vector { x: 20.0 }
  tab = open_summer([saved_summer(place: place, leaves: 0)], thaw: "June 2")
  wait(5s)
  in_reach = willow.leaves.count(leaf => leaf.place.distance_to(place) < 25.0)
  expect leaves(tab) == in_reach and in_reach >= 1
  for leaf in willow.leaves {
    is_drawn = is_leaf_green(color_at_offset(tab, leaf.place - place))
    expect is_drawn == (leaf.place.distance_to(place) >= 25.0)
  }
}

test "a leaf that's been eaten stays gone from the picture, after the caterpillar has moved on" {
  model = after_ticks(after_ticks(Life(Tundra(7)), 60 * 7, crawling), 60 * 3, resting)
  tab = hatch()
  hold(tab, "up", 7s)
  wait(3s)
  expect leaves(tab) == model.summer.leaf_count()

  // These are on the screen, and hidden by neither snow, the caterpillar nor its sundial.
  var gone = 0, left = 0
  for id, leaf in model.tundra.leaves {
    offset = leaf.place - model.summer.caterpillar.place
    is_buried = model.tundra.land.is_snowy(leaf.place, model.summer.tick)
    if is_buried or not (95.0 < offset.length() < 300.0) { continue }
    is_eaten = model.summer.eaten.has(id)
    expect is_leaf_green(color_at_offset(tab, offset)) == not is_eaten
    if is_eaten { gone += 1 } else { left += 1 }
  }

  expect gone >= 2 and left >= 2
}

test "snow is drawn until the day that it melts" {
  tundra = Tundra(7)
  drift = Vector { x: -20.0, y: 130.0 }
  expect tundra.land.snow_depth(tundra.hatching.place + drift) == 123
  tab = hatch()

  // That much lasts for nearly 31 days, of which 14 have gone when the caterpillar hatches.
  wait(15s)
  expect is_snow_white(color_at_offset(tab, drift))
  wait(3s)
  expect not is_snow_white(color_at_offset(tab, drift))
}

fn is_body_dark(color: TestColor) -> Bool { color.r < 80 and color.g < 50 and color.b < 50 }

// How many pixels its body reaches behind its head, after an earlier summer.
fn drawn_length(leaves: Size, growth: Size) -> Int {
  tab = open_summer([saved_summer(place: hatching_place(), leaves: leaves, growth: growth)])
  wait(4s)
  var length = 0
  for x in 30..90 by 2 {
    if is_body_dark(color_near_middle(tab, -F64(x), 0.0)) { length = x }
  }

  tab.close()
  length
}

test "its drawn size follows its moults, and not its leaves" {
  set_time_limit(180s)
  hatchling = drawn_length(0, 0)
  expect drawn_length(199, 199) == hatchling
  expect hatchling < drawn_length(40, 200) < drawn_length(300, 1200)
}
