// What's saved at a frost, and what a reload makes of it.
import test_tabs { BrowserTab, TestColor, css, wait }
import ./game { Phase }
import ./helpers {
  at_next_thaw, color_near_middle, crawling, date, figures, go_to_summer, hatch, hold, leaves,
  open_ending, open_game, open_in, open_saved, open_winter, panel, resting, store_save, stored_save,
  stored_text, summers_in_place, wait_for_frost, wait_for_winter,
}
import ./rules/calendar

with test_tabs

fn hatch_on_new_island() -> BrowserTab {
  tab = open_ending(summers_in_place(7))
  tab.click("New island")
  tab
}

fn ground_colors(tab: BrowserTab) -> List<TestColor> {
  [(-100.0, -60.0), (-100.0, 60.0), (0.0, 90.0)].map(((x, y)) => color_near_middle(tab, x, y))
}

test "a frost on a new island saves that island and the trail, and a reload wakes there" {
  set_time_limit(180s)
  tab = hatch_on_new_island()
  tab.key_down("up")
  seed = stored_save(tab).seed
  expect seed != first_seed

  // It reloads as the frost takes hold, before the winter's card is up.
  wait_for_frost(tab)
  tab.key_up("up")
  tab.reload()
  expected = at_next_thaw(Life(Tundra(seed)), crawling)
  expect expected.seasons[0].leaves > 0 and expected.seasons[0].trail.size > 20
  expect stored_save(tab) == Checkpoint { seed, seasons: expected.seasons }
  tab.click("Continue from winter 1")
  thaw = calendar.date(expected.summer.thaw)
  expect figures(tab)
    == ["{expected.total_leaves()}", "{expected.total_growth()}", "{expected.snow_here()} cm", thaw]
  tab.click("Wake on {thaw}")
  expect date(tab) == thaw
}

test "a reload in the middle of a summer goes back to the checkpoint" {
  tab = open_winter(summers_in_place(1))
  expect figures(tab) == ["31", "62", "55 cm", "June 15"]
  expect tab.is_visible("Your next summer will last 56 days, of a possible 70.")
  tab.click("Wake on June 15")
  wait(2s)
  hold(tab, "up", 3s)
  expect panel(tab, "Leaves")[1] == "{31 + leaves(tab)} in all" and leaves(tab) > 0
  tab.reload()
  go_to_summer(tab)
  expect panel(tab, "Leaves") == ["0", "31 in all"]
}

test "a new island looks the same before and after a reload" {
  set_time_limit(120s)
  tab = hatch_on_new_island()
  wait(5s)
  before = ground_colors(tab)
  tab.reload()
  tab.click("Hatch")
  wait(5s)
  expect ground_colors(tab) == before
}

test "a reload finds the snow of the island that was saved, and not the first island's" {
  seasons = summers_in_place(1)
  snow = Tundra(2).land.snow_depth(seasons[0].end.place)
  expect (snow - 55).abs() >= 4
  tab = open_winter(seasons, seed: 2)
  expect figures(tab) == ["31", "62", "{snow} cm", calendar.date((snow + 3) / 4)]
}

test "with two tabs, a life that one of them hatches goes on in the other, and is saved whole" {
  set_time_limit(180s)
  first = hatch()
  second = hatch_on_new_island()
  seed = stored_save(first).seed
  expect seed != first_seed
  second.close()
  first.click("Hatch")
  wait_for_winter(first)
  expect stored_save(first)
    == Checkpoint { seed, seasons: at_next_thaw(Life(Tundra(seed)), resting).seasons }
}

test "a life goes on when there's no room to save it" {
  set_time_limit(180s)
  tab = hatch()
  tab.set_storage_full(true)
  wait_for_winter(tab)
  expect stored_text(tab) is none
  tab.hide()
  tab.show()
  tab.click("Wake on June 15")
  wait(2500ms)
  expect tab.is_visible("Summer 2 of 7") and date(tab) == "June 17"
}

test "a tab that was left open doesn't wipe out the winters that another has saved since" {
  set_time_limit(180s)
  forgotten = open_game()
  open_saved(summers_in_place(5)).close()

  // Enter takes it through each card, into a summer.
  forgotten.press("enter")
  forgotten.press("enter")
  wait_for_winter(forgotten)
  seasons = stored_save(forgotten).seasons
  expect seasons.size == 6 and seasons.starts_with(summers_in_place(5))
}

test "whatever a tab is doing, it takes up the life that another tab saves" {
  set_time_limit(180s)
  tab = open_in(each(Phase.all))
  newer = Checkpoint { seed: 2, seasons: summers_in_place(3) }
  store_save(tab, newer)
  wait(4s)
  tab.click("Continue from winter 3")
  snow = Tundra(2).land.snow_depth(newer.seasons[2].end.place)
  expect figures(tab) == ["31", "62", "{snow} cm", calendar.date((snow + 3) / 4)]
  tab.click(css(".winter button"))
  expect tab.is_visible("Summer 4 of 7") and panel(tab, "Leaves") == ["0", "93 in all"]
  expect stored_save(tab) == newer
}

test "a tab that slept through another's save takes it up on waking" {
  tab = open_in(:playing)
  tab.hide()
  newer = Checkpoint { seasons: summers_in_place(3) }
  store_save(tab, newer, is_heard: false)
  tab.show()
  expect tab.is_visible("Continue from winter 3")
}

test "a question about starting over goes when the life that it was about does" {
  tab = open_in(:paused)
  tab.click("Start over")
  expect tab.is_visible("Hatch again")
  store_save(tab, Checkpoint { seasons: summers_in_place(3) })
  wait(1s)
  expect tab.is_visible("Continue from winter 3") and not tab.is_visible("Hatch again")
}

test "a life goes on when its save is erased or spoiled, and the next frost saves it again" {
  set_time_limit(180s)
  tab = open_in(:playing)
  tab.store(:local, "checkpoint", each(none, some("spoiled")))
  wait_for_winter(tab)
  expect tab.is_visible("Winter 2 of 7") and stored_save(tab).seasons.size == 2
}

test "an unsaved life is saved once there's room, unless that would wipe out another tab's" {
  set_time_limit(180s)
  tab = open_in(:paused)
  tab.set_storage_full(true)
  tab.click("Start over")
  tab.click("Hatch again")

  // It isn't traded for the older life that's still saved.
  tab.hide()
  tab.show()
  tab.click("Resume")
  expect stored_save(tab).seasons.size == 1 and tab.is_visible("Summer 1 of 7")
  tab.set_storage_full(false)
  has_other_saved = each(false, true)
  newer = Checkpoint { seasons: summers_in_place(3) }
  if has_other_saved { store_save(tab, newer) }
  wait_for_winter(tab)
  own = Checkpoint { seasons: at_next_thaw(Life(Tundra(7)), resting).seasons }
  expect stored_save(tab) == if has_other_saved { newer } else { own }
}

test "hatching again keeps the island, when that isn't the first one" {
  tab = open_saved(summers_in_place(7), seed: 2)
  from_title: List<Text> = ["Start over", "Hatch again"]
  from_ending: List<Text> = ["Continue from winter 7", "Take wing", "Skip", "Same island"]
  for button in each(from_title, from_ending) { tab.click(button) }
  expect stored_save(tab) == Checkpoint { seed: 2 }
  expect panel(tab, "Forecast")[1] == "{Life(Tundra(2)).snow_here()} cm of snow"
}

test "after every frost of a whole life, a reload gives back each summer that's been lived" {
  set_time_limit(300s)
  tab = hatch()
  var model = Life(Tundra(7))
  for winter in 1..=7 {
    // It crawls in every other summer, so that they aren't all alike.
    if winter % 2 == 1 { tab.key_down("up") }
    wait_for_winter(tab)
    if winter % 2 == 1 { tab.key_up("up") }
    model = at_next_thaw(model, if winter % 2 == 1 { crawling } else { resting })
    expect stored_save(tab).seasons.size == winter and stored_save(tab).seasons == model.seasons
    tab.reload()
    tab.click("Continue from winter {winter}")
    tab.click(css(".winter button"))
  }

  expect tab.is_visible("Wings, at last.")
}
