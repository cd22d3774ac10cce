// Keeping time, and starting over.
import test_tabs { wait }
import ./helpers {
  after_ticks, crawling, date, go_to_summer, hatch, hatching_place, hold, open_saved, open_winter,
  panel, saved_summer, snow_here, stored_text, summers_in_place,
}
import ./rules/life { Season }

with test_tabs

// The snow that it has reached after crawling for this many ticks, worked out without the page.
fn snow_after(winter: Season, ticks: Int) -> Int {
  after_ticks(Life(Tundra(7), seasons: [winter]), ticks, crawling).snow_here()
}

test "the calendar and the crawl keep their speed at any screen's frame rate" {
  set_time_limit(240s)

  // It wakes facing a drift to the south, so the snow shows how far it has crawled.
  winter = saved_summer(place: hatching_place(), heading: 1.6, leaves: 31)
  (least, most) = (snow_after(winter, 118), snow_after(winter, 122))
  expect snow_after(winter, 112) < least and most < snow_after(winter, 128)
  tab = open_winter([winter])
  tab.set_frame_rate(each(30, 60, 144))
  wait(250ms)
  tab.click("Wake on June 15")
  tab.key_down("up")
  wait(1950ms)
  expect date(tab) == "June 16"
  wait(50ms)
  tab.key_up("up")
  wait(50ms)
  expect date(tab) == "June 17"

  // A frame may straddle the key's press or its release.
  expect least <= snow_here(tab) <= most
}

test "a stall doesn't use up the summer" {
  tab = hatch()
  tab.set_frame_rate(1)
  wait(10s)
  expect date(tab) == "June 17"
}

test "starting over asks first" {
  tab = open_saved(summers_in_place(1))
  tab.click("Start over")
  tab.click("Cancel")
  tab.reload()
  expect tab.is_visible("Continue from winter 1")
  tab.click("Start over")
  tab.click("Hatch again")
  expect tab.is_visible("Summer 1 of 7") and panel(tab, "Leaves") == ["0", "0 in all"]
  tab.reload()
  expect tab.is_visible("Hatch")
}

test "starting over from a pause asks first too" {
  tab = open_saved(summers_in_place(1))
  saved = stored_text(tab)
  go_to_summer(tab)
  hold(tab, "up", 3s)
  tab.click("Pause")
  tab.click("Start over")
  tab.click("Cancel")
  expect tab.is_visible("Summer 2 of 7") and stored_text(tab) == saved
  tab.click("Start over")
  tab.click("Hatch again")
  wait(1500ms)
  expect tab.is_visible("Summer 1 of 7") and date(tab) == "June 16"
}
