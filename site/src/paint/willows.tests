// How sweet, bitter and eaten leaves look on the ground.
import test_tabs { BrowserTab, TestColor, wait }
import ../helpers {
  color_near_middle, date, figures, go_to_summer, hold, leaves, open_ending, open_saved,
  open_summer, panel, saved_summer, wait_for_winter,
}

with test_tabs

// This is just west of a willow, on bare ground. A crawl to the east reaches one leaf first, and
// passes by its neighbor.
pub const ridge = Vector { x: 2560.0, y: 1446.0 }
pub const ahead = 210
const aside = 211

const ate_aside = saved_summer(place: ridge, leaves: 1, growth: 5, eaten: [aside])

// The camera takes a moment to settle, and a winter's blizzard to clear.
pub fn wake_on_ridge(tab: BrowserTab, winter: Int = 1) {
  go_to_summer(tab, winter: winter, thaw: "June 1")
  wait(4s)
}

// Sunlight and shade change a leaf's brightness, so this goes by its hue.
fn look_of(tab: BrowserTab, id: Int, seen_from: Vector = ridge) -> Taste? {
  offset = (Tundra(7).leaves[id].place - seen_from) * 0.7
  color = color_near_middle(tab, offset.x, offset.y)
  (red, green, blue) = (color.r, color.g, color.b)
  if blue > green + 50 and red > green + 20 { return :bitter }
  if green > red + 50 and blue > red - 10 { return :full_grown }
  if green > red + 25 and red > blue + 20 { return :young }
  if red > green and green > blue + 90 { return :fading }
  none
}

test "a sweet leaf changes its look on July 1 and July 21, and a bitter one never does" {
  set_time_limit(180s)
  tab = open_saved([ate_aside])
  wake_on_ridge(tab)
  for (day, taste) in [
    ("June 30", Taste.young),
    ("July 1", Taste.full_grown),
    ("July 20", Taste.full_grown),
    ("July 21", Taste.fading),
  ] {
    while date(tab) != day { wait(1s) }
    expect look_of(tab, aside) == :bitter and look_of(tab, ahead) == taste
  }
}

test "a reload takes back a summer's bites, and a summer uneaten makes a leaf sweet again" {
  set_time_limit(180s)
  tab = open_saved([ate_aside])
  wake_on_ridge(tab)
  while leaves(tab) == 0 { hold(tab, "up", 250ms) }
  expect panel(tab, "Growth") == ["5", "10 in all"]
  tab.reload()
  wake_on_ridge(tab)
  expect panel(tab, "Growth") == ["0", "5 in all"]
  expect look_of(tab, aside) == :bitter and look_of(tab, ahead) == :young
  wait_for_winter(tab)
  tab.reload()
  wake_on_ridge(tab, winter: 2)
  expect tab.is_visible("Summer 3 of 7") and panel(tab, "Growth") == ["0", "5 in all"]
  expect look_of(tab, aside) == :young and look_of(tab, ahead) == :young
}

test "a life of one leaf ends as a wisp, and on the same island that leaf is sweet again" {
  tundra = Tundra(7)
  start = tundra.hatching.place
  id = tundra.leaves.find_where(leaf => leaf.place.distance_to(start) < 150.0)
    else panic("one is near")
  tab = open_ending([5, 1, 1, 0, 5, 0, 5].map(growth => {
    eaten = List.filled(min(growth, 1), id)
    saved_summer(place: ridge, leaves: eaten.size, growth: growth, eaten: eaten)
  }))

  expect tab.is_visible("A wisp of a moth") and figures(tab) == ["5", "17", "28 mm", "17"]
  tab.click("Same island")
  wait(6s)
  expect look_of(tab, id, seen_from: start) == :young
}

// The sun's glare tints everything a little.
fn is_close(a: TestColor, b: TestColor) -> Bool {
  (a.r - b.r).abs() + (a.g - b.g).abs() + (a.b - b.b).abs() < 15
}

// Whether there's any of this color just above a place, which is given from the caterpillar.
fn shows_above(tab: BrowserTab, offset: Vector, color: TestColor) -> Bool {
  for y in -38..-24 {
    for x in -8..8 by 2 {
      (right, down) = (0.7 * offset.x + F64(x), 0.7 * offset.y + F64(y))
      if is_close(color_near_middle(tab, right, down), color) { return true }
    }
  }

  false
}

test "a bite shows what it gave for a moment, in a tint of its leaf's color" {
  set_time_limit(180s)
  (eaten_before, gift, tint) = each(
    (ahead, "5", TestColor { r: 197, g: 234, b: 168, a: 255 }),
    (aside, "1", TestColor { r: 195, g: 168, b: 215, a: 255 }),
  )

  // It wakes within reach of one leaf, and a pause keeps the bite's number from fading.
  offset = Vector { x: 20.0 }
  place = Tundra(7).leaves[aside].place - offset
  before = saved_summer(place: place, leaves: 1, growth: 5, eaten: [eaten_before])
  tab = open_summer([before], thaw: "June 1")
  wait(750ms)
  tab.click("Pause")
  wait(4s)
  expect panel(tab, "Growth")[0] == gift and shows_above(tab, offset, tint)
  tab.click("Resume")
  wait(1s)
  expect not shows_above(tab, offset, tint)
}
