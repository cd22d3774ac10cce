// Boulders, and their long shadows.
import browser
import math { pi, tau }
import ../rules/sun
import ../rules/tundra { Boulder }
import ../rules/vector { Vector }
import ./brush { Pen, add_circle, add_path, fill, hex, scatter, stroke }
import ./camera { Camera }

const corner_count = 8

pub fn draw(pen: Pen, camera: Camera, boulders: [Boulder], sun_bearing: F64) {
  for boulder in boulders {
    if camera.sees(boulder.center, sun.shadow_length(boulder)) {
      draw_shadow(pen, boulder, sun_bearing)
    }
  }

  for i, boulder in boulders {
    if camera.sees(boulder.center, 2.0 * boulder.radius) {
      draw_boulder(pen, boulder, 40 * i, sun_bearing)
    }
  }
}

fn draw_shadow(pen: Pen, boulder: Boulder, sun_bearing: F64) {
  (center, length) = (boulder.center, sun.shadow_length(boulder))
  pen.begin_path()
  pen.ellipse(center.x, center.y, length, boulder.radius, sun_bearing, pi / 2.0, 1.5 * pi)
  fill(pen, "rgb(24 32 66 / 0.34)")
}

// A boulder is a ring of facets round a flat top, and each facet is lit by how it faces the sun.
fn draw_boulder(pen: Pen, boulder: Boulder, key: Int, sun_bearing: F64) {
  rim = List.filled_by(corner_count, i => {
    angle = tau * (F64(i) + 0.6 * scatter(key + i)) / F64(corner_count)
    boulder.center + Vector.toward(angle) * (boulder.radius * (0.98 + 0.16 * scatter(key + i + 9)))
  })

  top = List.filled_by(corner_count, i => {
    boulder.center.blend(rim[i], 0.4 + 0.3 * scatter(key + i + 18))
  })

  pen.begin_path()
  add_path(pen, rim)
  pen.close_path()
  stroke(pen, "rgb(30 30 44 / 0.5)", 5.0)
  for i in 0..corner_count {
    next = (i + 1) % corner_count
    facing = ((rim[i].blend(rim[next], 0.5) - boulder.center).angle() - sun_bearing).cos()
    color = hex(0x474c62).blend(hex(0xe0c8a8), 0.5 + 0.5 * facing)
    draw_facet(pen, [rim[i], rim[next], top[next], top[i]], color.css())
  }

  draw_facet(pen, top, "#9a948f")
  draw_lichen(pen, boulder, key + 27)
}

fn draw_facet(pen: Pen, corners: [Vector], color: Str) {
  pen.begin_path()
  add_path(pen, corners)
  pen.close_path()
  fill(pen, color)
  stroke(pen, color, 1.5)
}

fn draw_lichen(pen: Pen, boulder: Boulder, key: Int) {
  pen.begin_path()
  for i in 0..5 {
    offset = Vector.toward(F64(key) + 2.0 * scatter(key + i)) * (0.7 * scatter(key + i + 5))
    add_circle(
      pen,
      boulder.center + offset * boulder.radius,
      boulder.radius * (0.04 + 0.02 * F64(i)),
    )
  }

  fill(pen, "rgb(226 128 44 / 0.8)")
}
