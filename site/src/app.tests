import test_tabs { TestColor, css, role, wait }
import ./helpers {
  after_ticks, color_on_map, crawling, date, degrees, figures, hatch, hatching_place, hold,
  is_body_at, is_curled, leaves, neck, open_game, open_saved_text, panel, snow_here, stage,
  wait_for_winter,
}
import ./rules/life { Life }
import ./rules/tundra { Tundra }
import ./rules/vector { Vector }

with test_tabs

test "the first summer begins on the day that the snow there allows" {
  tab = hatch()
  expect panel(tab, "Forecast") == ["Thaw June 15", "55 cm of snow", "16 days of June"]
  expect panel(tab, "Calendar") == ["June 15", "56 days to the frost"]
  expect panel(tab, "Warmth") == ["3 °C", "Crawls at 19% speed"]
  expect panel(tab, "Leaves") == ["0", "0 in all"]
  wait(3500ms)
  expect panel(tab, "Calendar") == ["June 18", "53 days to the frost"]
}

test "the caterpillar is drawn in the middle, and its tail swings round as it turns" {
  tab = hatch()
  wait(2s)
  expect is_body_at(tab, -neck) and not is_body_at(tab, 22.0)
  hold(tab, "left", 750ms)
  wait(2s)
  expect is_body_at(tab, neck) and not is_body_at(tab, -22.0)
}

test "turning broadside warms it faster than facing the sun" {
  set_time_limit(120s)
  (broadside, end_on) = (hatch(), hatch())

  // It hatches facing east, with the sun in the southeast.
  hold(broadside, "left", 250ms)
  hold(end_on, "right", 250ms)
  wait(2s)
  expect degrees(broadside) >= 18 and degrees(end_on) <= 10
  expect end_on.is_visible("Turn side-on to the sun, along the dotted line.")
}

test "crawling into the willow ahead eats some of it" {
  tab = hatch()
  wait(2s)
  hold(tab, each("up", "w"), 3s)
  expect leaves(tab) >= 3 and panel(tab, "Leaves")[1] == "{leaves(tab)} in all"
}

test "the letters steer and curl as the arrows do" {
  set_time_limit(120s)
  tab = hatch()

  // As above, a turn to the left brings it broadside, and one to the right faces the sun.
  key = each("a", "d")
  hold(tab, key, 250ms)
  wait(2s)
  expect if key == "a" { degrees(tab) >= 18 } else { degrees(tab) <= 10 }
  tab.key_down(if key == "a" { "s" } else { "down" })
  wait(500ms)
  expect is_curled(tab)
}

test "a press far away crawls there, and one close by only turns" {
  tab = hatch()

  // The camera takes a moment to bring it from beside the title to the middle.
  wait(2s)
  start = snow_here(tab)
  tab.point_at(role(:img, stage), 240.0, 225.0)
  tab.pointer_down()
  wait(2s)
  expect snow_here(tab) == start
  tab.point_at(role(:img, stage), 400.0, 220.0)
  wait(4s)
  expect leaves(tab) > 0
  tab.pointer_up()
  stopped_at = snow_here(tab)
  wait(2s)
  expect snow_here(tab) == stopped_at
}

test "the curl button curls it only while it's held" {
  tab = hatch()
  tab.point_at("Hold to curl", 10.0, 10.0)
  tab.pointer_down()
  wait(1s)
  expect is_curled(tab)
  tab.pointer_up()
  wait(1s)
  expect not is_curled(tab)
}

test "the map marks where the caterpillar is" {
  tab = hatch()
  wait(500ms)
  expect color_on_map(tab, hatching_place()) == TestColor { r: 255, g: 106, b: 31, a: 255 }
}

test "the map shows the way that it came, and just the leaves that are left" {
  set_time_limit(120s)
  model = after_ticks(Life(Tundra(7)), 60 * 15, crawling)
  tab = hatch()
  hold(tab, "up", 15s)
  wait(500ms)
  expect leaves(tab) == model.summer.leaf_count()

  // It went due east. These leaves are hidden by neither its trail nor its mark.
  (start, end) = (model.tundra.hatching.place, model.summer.caterpillar.place)
  var gone = 0, left = 0
  for id, leaf in model.tundra.leaves {
    is_hidden = (leaf.place.y - start.y).abs() < 15.0 or leaf.place.distance_to(end) < 110.0
    if is_hidden or leaf.place.distance_to(start) > 400.0 { continue }
    is_eaten = model.summer.eaten.has(id)
    expect (color_on_map(tab, leaf.place) == TestColor { r: 63, g: 174, b: 42, a: 255 }) != is_eaten
    if is_eaten { gone += 1 } else { left += 1 }
  }

  expect gone >= 2 and left >= 2
  trail = TestColor { r: 74, g: 29, b: 8, a: 255 }
  expect color_on_map(tab, start + Vector { x: 50.0 }) == trail
  expect color_on_map(tab, start - Vector { x: 50.0 }) != trail
}

test "the next summer begins where this one froze, on the date that was forecast" {
  set_time_limit(180s)
  tab = hatch()
  wait(2s)
  hold(tab, "up", 8s)
  wait(1s)
  (eaten, snow, forecast) = (leaves(tab), snow_here(tab), panel(tab, "Forecast"))
  growth = panel(tab, "Growth")[0]
  expect eaten > 0 and snow != 55
  thaw = "June {1 + (snow + 3) / 4}"
  wait_for_winter(tab)
  expect figures(tab) == ["{eaten}", growth, "{snow} cm", thaw]
  tab.click("Wake on {thaw}")
  expect tab.is_visible("Summer 2 of 7") and date(tab) == thaw
  expect panel(tab, "Forecast") == forecast and forecast[0] == "Thaw {thaw}"
  expect panel(tab, "Leaves") == ["0", "{eaten} in all"]
}

test "everything fits a phone, either way up" {
  (width, height) = each((360, 640), (740, 360))
  tab = open_game()
  tab.resize(width, height)
  expect not tab.overflows_horizontally(css(".sheet"))
  tab.click("Hatch")
  wait(1s)
  boxes = tab.bounding_boxes(css(".hud .panel, .mute"))
  expect boxes.size == 8
  for i, box in boxes {
    expect box.x >= 0.0 and box.x + box.width <= F64(width)
    expect box.y >= 0.0 and box.y + box.height <= F64(height)
    expect not boxes[..i].any(other => other.overlaps(box))
  }
}

test "on an island whose likeliest place is in the water, it hatches on dry land, near a leaf" {
  tab = open_saved_text(`{"seed": 1979, "seasons": []}`)
  tab.click("Hatch")
  island = Tundra(1979)
  expect island.land.is_dry(island.hatching.place)
  expect date(tab) == "June 4" and snow_here(tab) == 10
  hold(tab, "up", 8s)
  expect leaves(tab) > 0
}
