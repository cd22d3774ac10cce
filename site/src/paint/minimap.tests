// What the map shows.
import test_tabs { TestColor, wait }
import ../helpers {
  after_ticks, color_on_map, crawling, hatch, hatching_place, hold, leaves, map_mark, open_saved,
  saved_summer,
}
import ../rules/tundra { Tundra }
import ../rules/vector { Vector }
import ./willows { ahead, ridge, wake_on_ridge }

with test_tabs

const sweet = TestColor { r: 63, g: 174, b: 42, a: 255 }

test "the map marks where the caterpillar is" {
  tab = hatch()
  wait(500ms)
  expect color_on_map(tab, hatching_place()) == map_mark
}

test "the map shows the way that it came, and just the leaves that are left" {
  set_time_limit(120s)
  model = after_ticks(Life(Tundra(7)), 60 * 15, crawling)
  tab = hatch()
  hold(tab, "up", 15s)
  wait(500ms)
  expect leaves(tab) == model.summer.leaf_count()

  // It went due east. These leaves are hidden by neither its trail nor its mark.
  (start, end) = (model.tundra.hatching.place, model.summer.caterpillar.place)
  var gone = 0, left = 0
  for id, leaf in model.tundra.leaves {
    is_hidden = (leaf.place.y - start.y).abs() < 15.0 or leaf.place.distance_to(end) < 110.0
    if is_hidden or leaf.place.distance_to(start) > 400.0 { continue }
    is_eaten = model.summer.eaten.has(id)
    expect (color_on_map(tab, leaf.place) == sweet) != is_eaten
    if is_eaten { gone += 1 } else { left += 1 }
  }

  expect gone >= 2 and left >= 2
  trail = TestColor { r: 74, g: 29, b: 8, a: 255 }
  expect color_on_map(tab, start + Vector { x: 50.0 }) == trail
  expect color_on_map(tab, start - Vector { x: 50.0 }) != trail
}

test "the map tells sweet, bitter and eaten leaves apart" {
  set_time_limit(180s)
  places = Tundra(7).leaves.map(leaf => leaf.place)

  // The first 100 leaves are on other willows. Once it's eaten, a bitter leaf looks like any other.
  before = List.filled_by(100, id => id) + (if each(false, true) { [ahead] } else { [] })
  tab = open_saved([saved_summer(place: ridge, leaves: before.size, growth: 200, eaten: before)])
  wake_on_ridge(tab)
  hold(tab, "up", 4s)
  wait(500ms)
  expect color_on_map(tab, places[150]) == sweet
  expect color_on_map(tab, places[50]) == TestColor { r: 194, g: 60, b: 240, a: 255 }
  expect color_on_map(tab, places[ahead]) == TestColor { r: 20, g: 22, b: 28, a: 255 }
}
