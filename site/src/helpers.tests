// Steps and readings that the page tests share.
import json
import test_tabs { BrowserTab, TestColor, becomes_true, css, open_blank_tab, role, wait }
import ./checkpoint { Checkpoint, read_checkpoint }
import ./game { Phase }
import ./rules/caterpillar { Controls }
import ./rules/life { Life, Season, Seasons }
import ./rules/tundra { Spot, Tundra }
import ./rules/vector { Vector }

pub const stage = "The tundra"

// At this size, a map unit is 0.7 pixels. Four frames a second keep the game at full speed.
pub fn open_game() -> BrowserTab {
  tab = open_blank_tab()
  tab.resize(440, 440)
  tab.set_frame_rate(4)
  tab.visit("/")
  tab
}

pub fn hatch() -> BrowserTab {
  tab = open_game()
  tab.click("Hatch")
  tab
}

pub fn open_by_touch(width: Int = 390, height: Int = 700) -> BrowserTab {
  tab = open_blank_tab()
  tab.add_touch_screen()
  tab.resize(width, height)
  tab.set_frame_rate(4)
  tab.visit("/")
  tab
}

pub fn hatch_by_touch(width: Int = 390, height: Int = 700) -> BrowserTab {
  tab = open_by_touch(width: width, height: height)
  tab.tap("Hatch")
  tab
}

pub fn tap_with(tab: BrowserTab, button: Str, finger: Int) {
  tab.finger_down(button, 15.0, 15.0, finger: finger)
  tab.finger_up(finger: finger)
}

pub fn is_paused(tab: BrowserTab) -> Bool { tab.count(role(:dialog, "Paused")) == 1 }

pub fn hold(tab: BrowserTab, key: Str, time: Duration) {
  tab.key_down(key)
  wait(time)
  tab.key_up(key)
}

// The lines of one of the panels, below its heading.
pub fn panel(tab: BrowserTab, name: Str) -> List<Text> { tab.texts(css("[aria-label={name}] p")) }

pub fn date(tab: BrowserTab) -> Text { panel(tab, "Calendar")[0] }

fn is_pressed(tab: BrowserTab, button: Str) -> Bool {
  state = tab.attribute(button, "aria-pressed")
  expect state == "true" or state == "false"
  state == "true"
}

pub fn is_curled(tab: BrowserTab) -> Bool { is_pressed(tab, css(".curl")) }
pub fn is_muted(tab: BrowserTab) -> Bool { is_pressed(tab, "Mute") }

pub fn first_number(text: Str) -> Int {
  text.words().list().filter_map(word => word.to_int()).first() else panic("there's no number")
}

pub fn degrees(tab: BrowserTab) -> Int { first_number(panel(tab, "Warmth")[0]) }
pub fn snow_here(tab: BrowserTab) -> Int { first_number(panel(tab, "Forecast")[1]) }
pub fn leaves(tab: BrowserTab) -> Int { first_number(panel(tab, "Leaves")[0]) }

// The color at this many pixels from the middle of the screen.
pub fn color_near_middle(tab: BrowserTab, x: F64, y: F64) -> TestColor {
  tab.color_at(role(:img, stage), 220.0 + x, 220.0 + y)
}

// Whether the caterpillar's brown is this many pixels east of the middle.
pub fn is_body_at(tab: BrowserTab, x: F64) -> Bool {
  color = color_near_middle(tab, x, 0.0)
  color.r < 110 and color.g < 70 and color.b < 60
}

// The plain segment behind its neck is this many pixels from its head, which is 6 map units.
pub const neck = 4.5

pub const map_mark = TestColor { r: 255, g: 106, b: 31, a: 255 }

pub fn color_on_map(tab: BrowserTab, place: Vector) -> TestColor {
  map = role(:img, "A map of the island, where deeper drifts are whiter")
  pixel = place * (tab.bounding_box(map).width / 4200.0)
  tab.color_at(map, pixel.x, pixel.y)
}

// The figures on the card that's showing.
pub fn figures(tab: BrowserTab) -> List<Text> { tab.texts(css(".sheet dd")) }

pub fn wait_for_date(tab: BrowserTab, wanted: Str) {
  expect becomes_true(80s, () => date(tab) == wanted)
}

pub fn wait_for_frost(tab: BrowserTab) {
  expect becomes_true(80s, () => tab.count(css(".hud")) == 0)
}

pub fn wait_for_winter(tab: BrowserTab) {
  expect becomes_true(80s, () => tab.count(css(".winter")) == 1)
}

// The snow is 55 cm deep here, and thaws on June 15.
pub fn hatching_place() -> Vector { Tundra(7).hatching.place }

// This is on the first island too. Its 86 cm of snow thaw on June 23.
pub const hollow = Vector { x: 2000.0, y: 1300.0 }

// A summer as a save holds it. With no `growth`, it's one from before leaves gave any.
pub fn saved_summer(
  place: Vector = hollow,
  heading: F64 = 0.0,
  leaves: Size = 3,
  growth: Size? = none,
  eaten: [Int] = [],
  trail: [Vector] = [],
) -> Season {
  Season { end: Spot { place, heading }, leaves, trail, counted_growth: growth, eaten }
}

pub fn summers_in_place(count: Int) -> Seasons {
  List.filled(count, saved_summer(place: hatching_place(), leaves: 31))
}

// The page hears of this as it would of another tab's save.
pub fn store_save(tab: BrowserTab, save: Checkpoint, is_heard: Bool = true) {
  tab.store(:local, "checkpoint", json.encode(save), is_heard: is_heard)
}

pub fn stored_text(tab: BrowserTab) -> Text? { tab.stored(:local, "checkpoint") }

// What the page has saved, which must load just as it was written.
pub fn stored_save(tab: BrowserTab) -> Checkpoint {
  text = stored_text(tab) else panic("it has been saved")
  save = read_checkpoint(text) else panic("it can be read")
  expect json.try_decode<Checkpoint>(text) == save
  save
}

// Opens the page as someone who has lived these summers.
pub fn open_saved(seasons: Seasons, seed: u32 = 7) -> BrowserTab {
  open_saved_text(json.encode(Checkpoint { seed, seasons }))
}

pub fn open_saved_text(text: Str) -> BrowserTab {
  tab = open_game()
  tab.store(:local, "checkpoint", text)
  tab.reload()
  tab
}

// These two go from the title through a winter's card, by the labels that the buttons must have.
pub fn go_to_summer(tab: BrowserTab, winter: Int = 1, thaw: Str = "June 15") {
  tab.click("Continue from winter {winter}")
  tab.click("Wake on {thaw}")
}

pub fn go_to_flight(tab: BrowserTab) {
  tab.click("Continue from winter 7")
  tab.click("Take wing")
}

pub fn open_winter(seasons: Seasons, seed: u32 = 7) -> BrowserTab {
  tab = open_saved(seasons, seed: seed)
  tab.click("Continue from winter {seasons.size}")
  tab
}

pub fn open_summer(seasons: Seasons, thaw: Str = "June 15") -> BrowserTab {
  tab = open_saved(seasons)
  go_to_summer(tab, winter: seasons.size, thaw: thaw)
  tab
}

pub fn open_flight(seasons: Seasons) -> BrowserTab {
  tab = open_saved(seasons)
  go_to_flight(tab)
  tab
}

pub fn open_ending(seasons: Seasons) -> BrowserTab {
  tab = open_flight(seasons)
  tab.click("Skip")
  tab
}

pub fn open_in(phase: Phase) -> BrowserTab {
  seasons = summers_in_place(if phase is :flight | :ending { 7 } else { 1 })
  tab = match phase {
    :title => open_saved(seasons)
    :winter => open_winter(seasons)
    :playing | :paused | :freezing => open_summer(seasons)
    :flight => open_flight(seasons)
    :ending => open_ending(seasons)
  }

  if phase == :paused { tab.click("Pause") }
  if phase == :freezing { wait_for_frost(tab) }
  tab
}

pub const crawling = Controls { posture: :crawling }
pub const resting = Controls {}

// These play a life by the rules alone, to work out what the page should show.
pub fn after_ticks(take life: Life, ticks: Int, controls: Controls) -> Life {
  for _ in 0..ticks { _ = life.advance(controls) }
  life
}

pub fn at_frost(take life: Life, controls: Controls) -> Life {
  while not life.summer.is_over() { _ = life.advance(controls) }
  life
}

pub fn at_next_thaw(take life: Life, controls: Controls) -> Life {
  var next = at_frost(life, controls)
  next.overwinter()
  next
}

// The first summer's trail is that of a caterpillar that crawled straight on until the frost.
pub fn expect_straight_crawl_to_be_saved(tab: BrowserTab) {
  saved = stored_save(tab)
  trail = at_frost(Life(Tundra(7)), crawling).summer.trail()
  expect saved.seasons[0].trail.size == trail.size
  for i, point in saved.seasons[0].trail { expect point.distance_to(trail[i]) < 1e-6 }
}
