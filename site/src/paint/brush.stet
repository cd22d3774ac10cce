// Shapes and colors that all of the pictures use.
import browser
import math { tau }
import ../rules/vector { Vector }
import ./camera { Camera }

pub type Pen = CanvasRenderingContext2D

// Each part runs from 0 to 255.
pub data Color { red: F64, green: F64, blue: F64 }
pub Color is vector

pub fn hex(code: u32) -> Color {
  Color { red: F64(u8.wrap(code >> 16)), green: F64(u8.wrap(code >> 8)), blue: F64(u8.wrap(code)) }
}

pub fn Color.blend(self, other: Color, share: F64) -> Color { self + (other - self) * share }

pub fn Color.css(self, opacity: F64 = 1.0) -> Text {
  "rgb({byte(@red)} {byte(@green)} {byte(@blue)} / {opacity.to_fixed(3)})"
}

fn byte(part: F64) -> u8 { u8(part.to_int_clamped(0, 255)) }

// A number from 0 to 1 that looks random, and is always the same for the same key.
pub fn scatter(key: Int) -> F64 { ((F64(key) * 12.9898).sin() * 43_758.5453).floor_mod(1.0) }

// After this, the pen draws in map units.
pub fn look_through(pen: Pen, camera: Camera) {
  pen.line_cap = :round
  pen.line_join = :round
  pen.scale(camera.zoom, camera.zoom)
  pen.translate(-camera.top_left().x, -camera.top_left().y)
}

pub fn add_view(pen: Pen, camera: Camera) {
  pen.rect(
    camera.top_left().x - 9.0,
    camera.top_left().y - 9.0,
    camera.extent().x + 18.0,
    camera.extent().y + 18.0,
  )
}

pub fn add_circle(pen: Pen, center: Vector, radius: F64) {
  pen.move_to(center.x + radius, center.y)
  pen.arc(center.x, center.y, radius, 0, tau)
}

pub fn fill_circle(pen: Pen, center: Vector, radius: F64, color: Str) {
  pen.begin_path()
  add_circle(pen, center, radius)
  fill(pen, color)
}

pub fn add_line(pen: Pen, from: Vector, to: Vector) {
  pen.move_to(from.x, from.y)
  pen.line_to(to.x, to.y)
}

pub fn add_path(pen: Pen, points: [Vector]) {
  for i, point in points {
    if i == 0 { pen.move_to(point.x, point.y) } else { pen.line_to(point.x, point.y) }
  }
}

// A closed curve that rounds off the corners of a polygon.
pub fn add_loop(pen: Pen, points: [Vector]) {
  last = points.last() else return
  start = last.blend(points[0], 0.5)
  pen.move_to(start.x, start.y)
  for i, point in points {
    end = point.blend(points[(i + 1) % points.size], 0.5)
    pen.quadratic_curve_to(point.x, point.y, end.x, end.y)
  }

  pen.close_path()
}

pub fn fill(pen: Pen, color: Str) {
  pen.fill_style = color
  pen.fill()
}

pub fn stroke(pen: Pen, color: Str, width: F64) {
  pen.stroke_style = color
  pen.line_width = width
  pen.stroke()
}

// A soft spot of light.
pub fn glow(pen: Pen, center: Vector, radius: F64, color: Color, opacity: F64) {
  gradient = pen.create_radial_gradient(center.x, center.y, 0, center.x, center.y, radius)
  gradient.add_color_stop(0, color.css(opacity: opacity))
  gradient.add_color_stop(0.45, color.css(opacity: 0.35 * opacity))
  gradient.add_color_stop(1, color.css(opacity: 0.0))
  pen.fill_style = gradient
  pen.fill_rect(center.x - radius, center.y - radius, 2.0 * radius, 2.0 * radius)
}

// A pen on a new canvas that isn't on the page. A browser wipes every canvas when it resets its
// graphics, so what's to stay on this one has to come from `paint`, which then runs again.
pub fn new_sheet(width: Int, height: Int, paint: later nonblocking fn(Pen)) -> Pen {
  canvas = document.create_element("canvas")
  canvas.width = width
  canvas.height = height
  sheet = canvas.get_context("2d") else panic("a new canvas has a 2D context")
  canvas.on_contextrestored(_ => paint(sheet))
  paint(sheet)
  sheet
}

pub fn put_pixels(sheet: Pen, width: Int, height: Int, color_at: fn(Int, Int) -> Color) {
  var bytes = List.filled(4 * width * height, u8(255))
  for y in 0..height {
    for x in 0..width {
      (color, at) = (color_at(x, y), 4 * (y * width + x))
      bytes[at] = byte(color.red)
      bytes[at + 1] = byte(color.green)
      bytes[at + 2] = byte(color.blue)
    }
  }

  sheet.put_image_data(ImageData(Uint8ClampedArray(bytes), width, height), 0, 0)
}
