// The page as a whole, from hatching to the next thaw.
import test_tabs { role, wait }
import ./helpers {
  date, figures, hatch, hold, leaves, open_saved_text, panel, snow_here, stage, wait_for_winter,
}
import ./rules/tundra { Tundra }

with test_tabs

test "the first summer begins on the day that the snow there allows" {
  tab = hatch()
  expect panel(tab, "Forecast") == ["Thaw June 15", "55 cm of snow", "16 days of June"]
  expect panel(tab, "Calendar") == ["June 15", "56 days to the frost"]
  expect panel(tab, "Warmth") == ["3 °C", "Crawls at 19% speed"]
  expect panel(tab, "Leaves") == ["0", "0 in all"]
  wait(3500ms)
  expect panel(tab, "Calendar") == ["June 18", "53 days to the frost"]
}

test "the next summer begins where this one froze, on the date that was forecast" {
  set_time_limit(180s)
  tab = hatch()
  wait(2s)
  hold(tab, "up", 8s)
  wait(1s)
  (eaten, snow, forecast) = (leaves(tab), snow_here(tab), panel(tab, "Forecast"))
  growth = panel(tab, "Growth")[0]
  expect eaten > 0 and snow != 55
  thaw = "June {1 + (snow + 3) / 4}"
  wait_for_winter(tab)
  expect figures(tab) == ["{eaten}", growth, "{snow} cm", thaw]
  tab.click("Wake on {thaw}")
  expect tab.is_visible("Summer 2 of 7") and date(tab) == thaw
  expect panel(tab, "Forecast") == forecast and forecast[0] == "Thaw {thaw}"
  expect panel(tab, "Leaves") == ["0", "{eaten} in all"]
}

test "on an island whose likeliest place is in the water, it hatches on dry land, near a leaf" {
  tab = open_saved_text(`{"seed": 1979, "seasons": []}`)
  tab.click("Hatch")
  island = Tundra(1979)
  expect island.land.is_dry(island.hatching.place)
  expect date(tab) == "June 4" and snow_here(tab) == 10
  hold(tab, "up", 8s)
  expect leaves(tab) > 0
}

test "random clicks and keys break nothing" {
  set_time_limit(120s)
  tab = hatch()
  tab.run_random_steps(30)
  expect tab.count(role(:img, stage)) == 1
}
