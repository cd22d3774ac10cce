// Which part of the map is on the screen.
import ../rules/field { cell_size }
import ../rules/vector { Vector }

// The zoom is in pixels for each map unit, and the screen's size is in pixels.
pub data Camera { center: Vector, zoom: F64, screen: Vector }

// A rectangle of a field's corners, including those on its edges.
pub data Patch { left: Int, top: Int, right: Int, bottom: Int }

// A phone shows a little less of the map than a monitor does.
pub fn usual_zoom(screen: Vector) -> F64 { 0.3 + (screen.x * screen.y).sqrt() / 1100.0 }

pub fn Camera.to_map(self, pixel: Vector) -> Vector { @center + (pixel - @screen / 2.0) / @zoom }
pub fn Camera.top_left(self) -> Vector { @to_map(Vector {}) }
pub fn Camera.extent(self) -> Vector { @screen / @zoom }

pub fn Camera.sees(self, place: Vector, radius: F64) -> Bool {
  (offset, half) = (place - @center, @extent() / 2.0)
  offset.x.abs() < half.x + radius and offset.y.abs() < half.y + radius
}

pub fn Camera.zoomed(self, factor: F64) -> Camera { Camera { ..self, zoom: @zoom * factor } }

// A view of all these places, in the part of the screen that a tall card leaves clear.
pub fn framing(places: [Vector], screen: Vector) -> Camera {
  var low = places.first() else Vector {}
  var high = low
  for place in places {
    low = Vector { x: min(low.x, place.x), y: min(low.y, place.y) }
    high = Vector { x: max(high.x, place.x), y: max(high.y, place.y) }
  }

  room = if is_wide(screen) {
    Vector { x: 0.52 * screen.x, y: 0.88 * screen.y }
  } else {
    Vector { x: 0.9 * screen.x, y: 0.33 * screen.y }
  }

  zoom =
    min(room.x / max(high.x - low.x + 120.0, 700.0), room.y / max(high.y - low.y + 120.0, 700.0))
  Camera { center: low.blend(high, 0.5), zoom, screen }.beside_card()
}

fn is_wide(screen: Vector) -> Bool { screen.x > 1.2 * screen.y }

// Moves the subject into the part of the screen that a tall card leaves clear.
pub fn Camera.beside_card(self) -> Camera {
  shift = if is_wide(@screen) {
    Vector { x: -0.21 * @screen.x }
  } else {
    Vector { y: 0.3 * @screen.y }
  }

  Camera { ..self, center: @center + shift / @zoom }
}

pub fn Camera.eased_toward(self, wanted: Camera, seconds: F64) -> Camera {
  (pan, zoom) = (1.0 - (-4.0 * seconds).exp(), 1.0 - (-1.8 * seconds).exp())
  Camera {
    center: @center.blend(wanted.center, pan),
    zoom: @zoom * (wanted.zoom / @zoom).pow(zoom),
    screen: wanted.screen,
  }
}

// The corners on the screen, with a margin.
pub fn Camera.patch(self) -> Patch {
  (first, last) = (@top_left() / cell_size, @to_map(@screen) / cell_size)
  Patch {
    left: index(first.x) - 4,
    top: index(first.y) - 4,
    right: index(last.x) + 4,
    bottom: index(last.y) + 4,
  }
}

fn index(cells: F64) -> Int { cells.round().to_int_clamped(-2000, 2000) }

test "a pixel maps to the place that's drawn there" {
  camera = Camera {
    center: Vector { x: 500.0, y: 300.0 },
    zoom: 2.0,
    screen: Vector { x: 800.0, y: 400.0 },
  }

  expect camera.to_map(Vector { x: 600.0, y: 0.0 }) == Vector { x: 600.0, y: 200.0 }
  expect camera.sees(Vector { x: 705.0, y: 300.0 }, 10.0)
  expect not camera.sees(Vector { x: 715.0, y: 300.0 }, 10.0)
}
