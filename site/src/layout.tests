// That everything fits a phone, and leaves the caterpillar in view.
import test_tabs { BoundingBox, BrowserTab, css, wait }
import ./helpers {
  go_to_summer, hold, open_ending, open_game, open_saved, open_summer, open_winter, saved_summer,
}
import ./paint/camera { usual_zoom }
import ./rules/life { Seasons }
import ./rules/vector { Vector }

with test_tabs

const screens: List<(Int, Int)> = [
  (320, 480), (320, 568), (375, 553), (360, 640), (390, 844),
  (480, 320), (568, 320), (667, 375), (740, 360), (844, 390),
  (800, 480), (900, 600), (1280, 720),
]

// In map units, with its hair, after six moults.
const longest_body = 125.0
const widest_ball = 48.0

// Each summer ate the whole island in June, which makes the longest figures. It froze in a drift.
fn gorged(winters: Int) -> Seasons {
  List.filled(winters, saved_summer(leaves: 376, growth: 1880))
}

fn resize(tab: BrowserTab, size: (Int, Int)) -> Vector {
  tab.resize(size.0, size.1)
  Vector { x: F64(size.0), y: F64(size.1) }
}

fn is_within(box: BoundingBox, outer: BoundingBox) -> Bool {
  outer.x <= box.x
    and box.x + box.width <= outer.x + outer.width
    and outer.y <= box.y
    and box.y + box.height <= outer.y + outer.height
}

fn whole(screen: Vector) -> BoundingBox {
  BoundingBox { x: 0.0, y: 0.0, width: screen.x, height: screen.y }
}

fn distance_to(box: BoundingBox, point: Vector) -> F64 {
  point.distance_to(Vector {
    x: point.x.clamp(box.x, box.x + box.width),
    y: point.y.clamp(box.y, box.y + box.height),
  })
}

// The card is on the screen, and these parts of it can be seen without scrolling.
fn expect_card_to_fit(tab: BrowserTab, selector: Str, screen: Vector, parts: Str) {
  card = tab.bounding_box(css(selector))
  expect is_within(card, whole(screen)) and not tab.overflows_horizontally(css(selector))
  boxes = tab.bounding_boxes(css("{selector} :is({parts})"))
  expect boxes.size >= 2 and boxes.all(box => is_within(box, card))
}

// The longest figures are showing, and so is the longest advice.
fn open_autumn() -> BrowserTab {
  tab = open_summer(gorged(5), thaw: "June 23")
  wait(36s)
  expect_longest_advice(tab)
  tab
}

fn expect_longest_advice(tab: BrowserTab) {
  expect tab.has_text(css(".advice"), "Climb to bare, high ground.")
}

fn bring_up_take_back(tab: BrowserTab) {
  hold(tab, "space", 250ms)
  expect_longest_advice(tab)
}

// A summer's panels and buttons.
fn panels(tab: BrowserTab) -> List<BoundingBox> { tab.bounding_boxes(css(".hud .panel, .mute")) }

// There are this many, all on the screen and clear of each other.
fn expect_panels_to_fit(boxes: [BoundingBox], screen: Vector, count: Int) {
  expect boxes.size == count
  for i, box in boxes {
    expect is_within(box, whole(screen)) and not boxes[..i].any(other => other.overlaps(box))
  }
}

fn is_clear_of_caterpillar(box: BoundingBox, screen: Vector) -> Bool {
  distance_to(box, screen / 2.0) >= longest_body * usual_zoom(screen)
}

test "a new life's title and first summer fit a phone, either way up" {
  tab = open_game()
  screen = resize(tab, each((360, 640), (740, 360)))
  expect not tab.overflows_horizontally(css(".sheet"))
  tab.click("Hatch")
  wait(1s)
  expect_panels_to_fit(panels(tab), screen, 8)
}

test "a summer's panels fit, and leave room for the largest caterpillar whichever way it lies" {
  set_time_limit(180s)
  tab = open_autumn()
  for size in screens {
    screen = resize(tab, size)
    boxes = panels(tab)
    expect_panels_to_fit(boxes, screen, 8)
    expect boxes.all(box => is_clear_of_caterpillar(box, screen))
    for name in ["calendar", "meals", "warmth", "forecast"] {
      expect not tab.overflows_horizontally(css(".{name}"))
    }
  }
}

test "the take-back button fits, and moves and covers nothing" {
  set_time_limit(180s)
  tab = open_autumn()
  layouts = screens.map(size => {
    _ = resize(tab, size)
    panels(tab)
  })

  bring_up_take_back(tab)
  for i, size in screens {
    screen = resize(tab, size)
    button = tab.bounding_box("Take back")
    others = tab.bounding_boxes(css(".hud .panel:not(.take-back), .mute"))
    expect others == layouts[i] and not others.any(other => other.overlaps(button))
    expect is_within(button, whole(screen)) and button.height >= 44.0
    expect is_clear_of_caterpillar(button, screen)
    expect distance_to(tab.bounding_box("Hold to curl"), Vector { x: button.x, y: button.y }) < 60.0
  }
}

test "a winter's card fits, and leaves the sleeper in view" {
  set_time_limit(180s)
  tab = open_winter(gorged(each(1, 7)))
  for size in screens {
    screen = resize(tab, size)
    expect_card_to_fit(tab, ".winter", screen, "h2, h1, dd, p, button")
    scale = min(screen.y / 800.0, 1.0)
    sleeper = Vector { x: screen.x / 2.0, y: 0.82 * screen.y - 30.0 * scale }
    expect distance_to(tab.bounding_box(css(".winter")), sleeper) >= widest_ball * scale
  }
}

test "the help leaves the buttons in view, and on the title the caterpillar too" {
  set_time_limit(180s)
  tab = open_saved(gorged(1))
  for size in screens {
    screen = resize(tab, size)
    expect_card_to_fit(tab, ".title", screen, "h1, .prose, button")
    view =
      camera.Camera { center: Vector {}, zoom: 1.35 * usual_zoom(screen), screen }.beside_card()
    ball = -view.top_left() * view.zoom
    expect distance_to(tab.bounding_box(css(".title")), ball) >= widest_ball * view.zoom
  }

  go_to_summer(tab, thaw: "June 23")
  tab.click("Pause")
  for size in screens {
    expect_card_to_fit(tab, "dialog", resize(tab, size), "h1, .prose, .row")
  }
}

test "the ending shows its figures and buttons, and every column of its table" {
  set_time_limit(180s)
  tab = open_ending(gorged(7))
  for size in screens {
    expect_card_to_fit(tab, ".sheet", resize(tab, size), "h1, dd, .choices, th")
  }
}

fn expect_summer_to_fit(tab: BrowserTab, size: (Int, Int)) {
  screen = resize(tab, size)
  boxes = panels(tab)
  expect_panels_to_fit(boxes, screen, 9)
  expect not tab.overflows_horizontally(css(".hud .panel"))

  // No line is hidden or spills out of its panel, and the map keeps its shape.
  lines = tab.bounding_boxes(css(".hud .panel :is(h2, p, canvas)"))
  expect lines.size == 18 and lines.all(line => boxes.any(box => is_within(line, box)))
  map = tab.bounding_box(css(".forecast canvas"))
  expect map.height >= 60.0 and (map.width - 1.4 * map.height).abs() < 1.0
}

test "on a phone on its side, the map leaves the growth in view" {
  set_time_limit(180s)
  tab = open_autumn()
  bring_up_take_back(tab)
  for size in [(568, 280), (740, 280), (844, 290), (640, 300)] { expect_summer_to_fit(tab, size) }
}

// These are on both sides of each size at which the styles change, with more where it's tightest.
const widths: List<Int> = [568, 575, 576, 735, 736, 1920]
const heights: List<Int> = [280, 288, 296, 304, 312, 320, 400, 479, 480, 543, 544, 569, 576, 1080]

test "from 568 by 280 upward, all of a summer is on the screen, and nothing covers anything" {
  set_time_limit(300s)
  tab = open_autumn()
  bring_up_take_back(tab)
  for width in widths {
    for height in heights { expect_summer_to_fit(tab, (width, height)) }
  }
}
