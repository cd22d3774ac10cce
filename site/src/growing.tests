// Growth, bitter leaves and moults, as the panels and cards show them.
import test_tabs { BrowserTab, css }
import ./helpers {
  at_frost, crawling, figures, hatch, hatching_place, open_saved_text, open_summer, open_winter,
  panel, saved_summer, stored_save, summers_in_place, wait_for_date, wait_for_winter,
}
import ./rules/life { Life }
import ./rules/tundra { Tundra }

with test_tabs

fn moult_news(tab: BrowserTab) -> List<Text> { tab.texts(css(".moult")) }

test "a straight crawl through the first summer gives 26 growth from 7 leaves" {
  set_time_limit(180s)
  tab = hatch()
  tab.key_down("up")
  expect panel(tab, "Growth") == ["0", "0 in all"]
  for (day, leaves, growth, worth) in [
    ("June 30", 4, 20, 5),
    ("July 1", 4, 20, 2),
    ("July 20", 7, 26, 2),
    ("July 21", 7, 26, 1),
  ] {
    wait_for_date(tab, day)
    expect panel(tab, "Leaves") == ["{leaves}", "{leaves} in all"]
    expect panel(tab, "Growth") == ["{growth}", "{growth} in all"]
    expect tab.is_visible("A sweet leaf gives {worth}")
  }

  wait_for_winter(tab)
  tab.key_up("up")
  expect figures(tab) == ["7", "26", "0 cm", "June 1"]
  expect moult_news(tab) == ["Your first moult needs 174 more growth."]
  tab.click("Wake on June 1")
  expect panel(tab, "Growth") == ["0", "26 in all"]
  expect panel(tab, "Forecast") == ["Thaw June 1", "0 cm of snow", "30 days of June"]
}

fn expect_news(growths: [Size], news: [Text]) {
  tab = open_winter(growths.map(growth => {
    saved_summer(place: hatching_place(), leaves: (growth + 4) / 5, growth: growth)
  }))

  expect moult_news(tab) == news and figures(tab)[1] == growths[growths.size - 1].with_commas()
  tab.close()
}

test "a winter's card announces new moults, or else what the next needs, if one is left" {
  set_time_limit(180s)
  expect_news([199], ["Your first moult needs 1 more growth."])
  expect_news([199, 1], ["1 new moult! Your bite's reach is now 28."])
  expect_news([190, 220], ["2 new moults! Your bite's reach is now 31."])
  expect_news([200, 0], ["Your next moult needs 200 more growth."])
  expect_news([0, 0, 0, 0, 1000, 1000], ["1 new moult! Your bite's reach is now 43."])
  expect_news([1200, 800], [])

  // The seventh winter makes a moth.
  expect_news([0, 0, 0, 0, 0, 0, 10], [])
  expect_news([0, 0, 0, 0, 0, 0, 300], [])
}

test "the forecast gives the days of June in every summer but the seventh" {
  winters = each(5, 6)
  tab = open_summer(summers_in_place(winters))
  june: List<Text> = if winters == 5 { ["16 days of June"] } else { [] }
  expect panel(tab, "Forecast")[..2] == ["Thaw June 15", "55 cm of snow"]
  expect panel(tab, "Forecast")[2..] == june
}

test "a life that was saved before there was growth goes on, with 2 for each leaf" {
  set_time_limit(180s)
  tab = open_saved_text(
    `{"seed":7,"seasons":[{"end":{"place":{"x":2000,"y":1300},"heading":0},"leaves":376,"trail":[]}]}`
  )
  tab.click("Continue from winter 1")
  expect figures(tab) == ["376", "752", "86 cm", "June 23"]
  expect moult_news(tab) == ["3 new moults! Your bite's reach is now 34."]
  model = at_frost(Life(Tundra(7), seasons: stored_save(tab).seasons), crawling)
  expect model.summer.bitter.is_empty()
  tab.click("Wake on June 23")
  tab.key_down("up")
  expect panel(tab, "Growth") == ["0", "752 in all"]
  wait_for_winter(tab)
  tab.key_up("up")
  card = tab.texts(css(".winter"))
  tab.reload()
  tab.click("Continue from winter 2")
  expect tab.texts(css(".winter")) == card
  save = stored_save(tab)
  reloaded = Life(Tundra(save.seed), seasons: save.seasons)
  expect reloaded.seasons.map(season => season.growth()) == [752, Int(model.summer.growth)]
  expect reloaded.summer.bitter == model.summer.eaten and not model.summer.eaten.is_empty()
}
