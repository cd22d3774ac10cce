import test_tabs { TestColor, css, role, wait }
import ../checkpoint { Checkpoint }
import ../helpers {
  at_frost, color_near_middle, crawling, figures, go_to_flight, hatching_place, open_ending,
  open_flight, open_game, open_saved, open_winter, panel, saved_summer, stage, store_save,
  stored_text, wait_for_winter,
}
import ../paint/camera
import ../rules/life { Season }
import ../rules/tundra { Tundra }
import ../rules/vector { Vector }

with test_tabs

// Each summer goes 100 units further east from where the caterpillar hatched, and eats 10 more
// leaves than the one before, which give 5 less than three times as much growth.
fn eastward(count: Int) -> List<Season> {
  start = hatching_place()
  List.filled_by(count, summer => {
    trail = List.filled_by(11, step => start + Vector { x: F64(100 * summer + 10 * step) })
    leaves = 10 * (summer + 1)
    saved_summer(place: trail[10], leaves: leaves, growth: 3 * leaves - 5, trail: trail)
  })
}

test "the moth flies back over every summer, last to first, and then lands" {
  tab = open_flight(eastward(7))
  expect tab.texts(role(:status)).has("Wings, at last.")
  wait(3500ms)
  for summer in reverse 1..=7 {
    expect tab.texts(css(".caption p")) == ["Back over summer {summer}: {10 * summer} leaves"]
    wait(1100ms)
  }

  expect tab.is_visible("A sturdy moth") and figures(tab) == ["280", "805", "39 mm", "805"]
}

// No trail or winter's mark is this pale, and dusk darkens even the snow.
fn is_wing_pale(color: TestColor) -> Bool { color.r > 200 and color.g > 195 and color.b > 160 }

test "the moth stays in view as it flies" {
  tab = open_flight(eastward(7))
  wait(4s)
  for _ in 0..3 {
    wait(1500ms)
    expect [-9.0, -6.0, 6.0, 9.0].any(y => is_wing_pale(color_near_middle(tab, 0.0, y)))
    expect not is_wing_pale(color_near_middle(tab, 0.0, -120.0))
  }
}

test "the table gives each summer's thaw from the snow of the winter before" {
  tab = open_ending(eastward(7))
  land = Tundra(7).land
  var snow = 55
  var expected = List<Text>()
  for summer, season in eastward(7) {
    woke = date((snow + 3) / 4)
    snow = land.snow_depth(season.end.place)
    expected.extend([
      "{summer + 1}",
      woke,
      "{10 * (summer + 1)}",
      "{30 * summer + 25}",
      "{snow} cm",
    ])
  }

  expect tab.texts(css("tbody td")) == expected
}

test "the ending draws each summer's trail in its own color" {
  tab = open_ending(eastward(7))
  tab.resize(1000, 700)
  wait(6s)

  // The trail is 700 units long. With its margin it fills 520 pixels, centered at 710.
  pixels_per_summer = 100.0 * 520.0 / 820.0
  third = tab.color_at(role(:img, stage), 710.0 - pixels_per_summer, 350.0)
  seventh = tab.color_at(role(:img, stage), 710.0 + 3.0 * pixels_per_summer, 350.0)
  expect third == TestColor { r: 0xff, g: 0xe4, b: 0x5e, a: 255 }
  expect seventh == TestColor { r: 0xe7, g: 0x9b, b: 0xff, a: 255 }
}

test "the seventh summer ends in a moth, whose record is kept" {
  set_time_limit(180s)
  tab = open_winter(eastward(6))
  tab.click(css(".winter button"))
  expect tab.is_visible("Summer 7 of 7")
  tab.key_down("up")
  wait_for_winter(tab)
  tab.key_up("up")
  model = at_frost(Life(Tundra(7), seasons: eastward(6)), crawling)
  (leaves, growth) = (210 + model.summer.leaf_count(), 600 + model.summer.growth)
  expect growth > 600 and tab.stored(:local, "most growth") == "{growth}"
  tab.reload()
  go_to_flight(tab)
  tab.click("Skip")
  expect figures(tab)[..2] == ["{leaves}", "{growth}"] and figures(tab)[3] == "{growth}"
}

test "the ending lights up the trail that was just crawled, and a worse moth sets no record" {
  set_time_limit(180s)
  tab = open_saved(eastward(6))
  tab.store(:local, "most growth", "900")
  tab.click("Continue from winter 6")
  tab.click(css(".winter button"))
  tab.key_down("up")
  wait_for_winter(tab)
  tab.key_up("up")
  tab.click("Take wing")
  tab.click("Skip")
  expect figures(tab)[3] == "900" and tab.stored(:local, "most growth") == "900"

  // This is where the same crawl is at every tick, worked out without the page or its footprints.
  var model = Life(Tundra(7), seasons: eastward(6))
  var path = List<Vector>()
  while not model.summer.is_over() {
    _ = model.advance(crawling)
    path.push(model.summer.caterpillar.place)
  }

  screen = Vector { x: 1000.0, y: 700.0 }
  framed = camera.framing(path + [model.tundra.hatching.place], screen)
  tab.resize(1000, 700)
  wait(6s)
  for day in [4, 10, 16] {
    // The winter's numbered mark covers the trail's end.
    place = path[60 * day]
    expect place.distance_to(model.summer.caterpillar.place) > 100.0
    pixel = (place - framed.top_left()) * framed.zoom
    color = tab.color_at(role(:img, stage), pixel.x, pixel.y)
    expect color == TestColor { r: 0xe7, g: 0x9b, b: 0xff, a: 255 }
  }
}

test "flying again repeats the flight, and changes neither the card nor the save" {
  set_time_limit(120s)
  tab = open_ending(eastward(7).map(it => Season { ..it, leaves: 1, counted_growth: 5 }))
  saved = stored_text(tab)
  expect tab.is_visible("A wisp of a moth") and figures(tab) == ["7", "35", "28 mm", "35"]
  tab.click("Fly again")
  expect tab.texts(css(".caption p")) == ["Wings, at last."]
  wait(3500ms)
  expect tab.texts(css(".caption p")) == ["Back over summer 7: 1 leaf"]
  wait(8s)
  expect tab.is_visible("A wisp of a moth") and figures(tab) == ["7", "35", "28 mm", "35"]
  expect stored_text(tab) == saved
}

test "a better record from before is still the best" {
  tab = open_flight(eastward(7))
  tab.store(:local, "most growth", "900")
  tab.click("Skip")
  expect figures(tab) == ["280", "805", "39 mm", "900"]
}

test "the moth that's showing counts as the best, even if the record is erased" {
  tab = open_ending(eastward(7))
  tab.store(:local, "most growth", none)
  expect figures(tab)[3] == "805"
}

test "a new life starts afresh, on the same island or another" {
  set_time_limit(120s)
  tab = open_ending(eastward(7))
  choice = each("Same island", "New island")
  tab.click(choice)
  expect tab.is_visible("Summer 1 of 7") and panel(tab, "Leaves") == ["0", "0 in all"]
  forecast = panel(tab, "Forecast")
  expect (forecast[1] == "55 cm of snow") == (choice == "Same island")
  tab.reload()
  tab.click("Hatch")
  expect panel(tab, "Forecast") == forecast
}

test "a moth that was saved before there was growth has 2 for each leaf, and is the best so far" {
  set_time_limit(120s)
  end = `"end":{"place":{"x":2000,"y":1300},"heading":0}`
  seasons = [77, 75, 75, 75, 75, 75, 75].map(leaves => "\{{end},\"leaves\":{leaves},\"trail\":[]}")
  tab = open_game()
  tab.store(:local, "most leaves", "1200")
  tab.store(:local, "checkpoint", "\{\"seed\":7,\"seasons\":[{seasons.join(",")}]}")
  tab.reload()
  go_to_flight(tab)
  tab.click("Skip")
  expect tab.is_visible("A sturdy moth") and figures(tab) == ["527", "1,054", "43 mm", "1,054"]
  expect tab.texts(css("tbody td"))[..5] == ["1", "June 15", "77", "154", "86 cm"]

  // It's still the best when a smaller moth has taken its place.
  tab.click("Same island")
  store_save(tab, Checkpoint { seasons: eastward(7) })
  tab.reload()
  go_to_flight(tab)
  tab.click("Skip")
  expect figures(tab) == ["280", "805", "39 mm", "1,054"]
}
