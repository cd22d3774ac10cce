// The lines that each summer leaves on the map.
import browser
import ../rules/flight { Waypoint }
import ../rules/vector { Vector }
import ./brush { Color, Pen, add_circle, add_path, fill, hex, stroke }

// These match the swatches in views/ending.css.
const colors: List<u32> = [0xff7b72, 0xffab4d, 0xffe45e, 0x9cf07a, 0x5fe3e0, 0x8fb4ff, 0xe79bff]

// The first summer's index is 0.
fn color_of(summer: Int) -> Color { hex(colors[summer]) }

pub fn draw_faint(pen: Pen, trail: [Vector], color: Str) {
  pen.begin_path()
  add_path(pen, trail)
  stroke(pen, color, 5.0)
}

// The pixel is the size of one on the screen, in map units, so that lines show at any zoom.
pub fn draw_lit(pen: Pen, flown: [Waypoint], pixel: F64) {
  trails = List.filled_by(colors.size, summer => {
    flown.filter(point => point.summer == summer).map(point => point.place)
  })

  for summer, trail in reverse trails {
    pen.begin_path()
    add_path(pen, trail)
    stroke(pen, color_of(summer).css(opacity: 0.2), 11.0 * pixel)
    stroke(pen, color_of(summer).css(), 3.0 * pixel)
  }

  for summer, trail in reverse trails {
    if trail.first() is some(end) { draw_winter_mark(pen, end, summer, pixel) }
  }
}

fn draw_winter_mark(pen: Pen, place: Vector, summer: Int, pixel: F64) {
  pen.save()
  pen.translate(place.x, place.y)
  pen.scale(pixel, pixel)
  pen.begin_path()
  add_circle(pen, Vector {}, 10.0)
  fill(pen, color_of(summer).css())
  stroke(pen, "#10182e", 2.0)
  pen.font = "700 12px system-ui, sans-serif"
  pen.text_align = :center
  pen.fill_style = "#10182e"
  pen.fill_text("{summer + 1}", 0, 4.3)
  pen.restore()
}
