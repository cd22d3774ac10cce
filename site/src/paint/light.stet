// The low sun's light on the hills, and the shadows that they cast.
import browser
import ../rules/calendar { Tick }
import ../rules/field { cell_size, corner }
import ../rules/land { Land }
import ../rules/sun
import ../rules/vector { Vector }
import ./camera { Camera }
import ./brush { Color, Pen, fill_circle, glow, hex, put_pixels }

// The light is worked out at no more than this many points each way, and blurred between them.
pub const sheet_size = 128

// These are laid over the ground as hard light, where a middle gray changes nothing.
const shade = hex(0x596175)
const level_sunlight = hex(0x86807d)
const full_sunlight = hex(0xa8907c)

pub fn draw_relief(pen: Pen, camera: Camera, sheet: Pen, land: Land, tick: Tick) {
  patch = camera.patch()
  step = max(patch.right - patch.left, patch.bottom - patch.top) / (sheet_size - 2) + 1
  (left, top) = (patch.left.floor_div(step), patch.top.floor_div(step))
  (width, height) = (patch.right.floor_div(step) - left + 1, patch.bottom.floor_div(step) - top + 1)
  toward_sun = Vector.toward(sun.bearing(tick))
  put_pixels(sheet, width, height, (x, y) => {
    light_at(land, corner((left + x) * step, (top + y) * step), toward_sun)
  })

  spacing = cell_size * F64(step)
  origin = corner(left * step, top * step) - spacing / 2.0
  pen.global_composite_operation = :hard_light
  pen.draw_image(
    sheet.canvas,
    0,
    0,
    width,
    height,
    origin.x,
    origin.y,
    F64(width) * spacing,
    F64(height) * spacing,
  )
  pen.global_composite_operation = :source_over
}

fn light_at(land: Land, place: Vector, toward_sun: Vector) -> Color {
  if land.heights.at(place) < -50.0 { return level_sunlight }
  dryness = vector.ease(-4.0, 4.0, land.heights.at(place))
  facing = -land.heights.slope(place).dot(toward_sun) * dryness
  lit = if facing > 0.0 {
    level_sunlight.blend(full_sunlight, min(3.2 * facing, 1.0))
  } else {
    level_sunlight.blend(shade, min(-2.0 * facing, 0.5))
  }

  shade.blend(lit, sun.over_hills(land, place, toward_sun))
}

// The sun is just off the screen, and its glare shows which way it lies. This draws in pixels.
pub fn draw_glare(pen: Pen, screen: Vector, tick: Tick) {
  toward_sun = Vector.toward(sun.bearing(tick))
  to_edge = 0.5 / max(toward_sun.x.abs() / screen.x, toward_sun.y.abs() / screen.y)
  edge = screen / 2.0 + toward_sun * to_edge
  glow(pen, edge, 0.42 * screen.length(), hex(0xffc878), 0.42)
  glow(pen, edge, 110.0, hex(0xfff3d0), 1.0)
  fill_circle(pen, edge, 26.0, "#fffbea")
}
