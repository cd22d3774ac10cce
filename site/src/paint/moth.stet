// The woolly bear moth, seen from above.
import browser
import ../rules/vector { Vector }
import ./brush {
  Pen, add_circle, add_line, add_loop, add_path, fill, fill_circle, glow, hex, scatter, stroke,
}

// The spread runs from 0 with its wings folded, to 1 with them flat.
pub data Moth { place: Vector, heading: F64, size: F64, spread: F64 }

// It faces along x, and these are its right-hand wings.
const forewing =
  outline([(10.0, 0.0), (22.0, 22.0), (25.0, 56.0), (2.0, 54.0), (-9.0, 34.0), (-3.0, 0.0)])

const hindwing = outline([(2.0, 0.0), (0.0, 40.0), (-22.0, 40.0), (-26.0, 16.0), (-8.0, 0.0)])

const bands = [
  outline([(13.0, 15.0), (9.0, 19.0), (6.0, 15.0), (2.0, 19.0), (-3.0, 16.0)]),
  outline([(21.0, 38.0), (15.0, 43.0), (11.0, 37.0), (6.0, 42.0), (2.0, 36.0), (-3.0, 38.0)]),
]

fn outline(points: [(F64, F64)]) -> List<Vector> { points.map(((x, y)) => Vector { x, y }) }

pub fn Moth.draw(self, pen: Pen) {
  glow(pen, @place, 110.0 * @size, hex(0xffe9b0), 0.5)
  pen.save()
  pen.translate(@place.x, @place.y)
  pen.rotate(@heading)
  pen.scale(@size, @size)
  for side in [-1.0, 1.0] {
    pen.save()
    pen.scale(1, side)
    draw_antenna(pen)
    pen.scale(1, 0.15 + 0.85 * @spread)
    draw_wings(pen)
    pen.restore()
  }

  draw_body(pen)
  pen.restore()
}

fn draw_wings(pen: Pen) {
  pen.begin_path()
  add_loop(pen, hindwing)
  fill(pen, "#ecd9ae")
  stroke(pen, "#4a4048", 2.6)
  pen.begin_path()
  add_loop(pen, forewing)
  fill(pen, "#d9d6d8")
  stroke(pen, "#4a4048", 1.3)
  pen.begin_path()
  for band in bands { add_path(pen, band) }
  stroke(pen, "#6a6068", 1.8)
  fill_circle(pen, Vector { x: 10.0, y: 28.0 }, 3.6, "#4a4048")
  fill_circle(pen, Vector { x: 10.0, y: 28.0 }, 2.0, "#f6b84b")
}

fn draw_antenna(pen: Pen) {
  (base, tip) = (Vector { x: 17.0, y: 2.0 }, Vector { x: 33.0, y: 12.0 })
  pen.begin_path()
  add_line(pen, base, tip)
  for barb in 2..8 {
    root = base.blend(tip, F64(barb) / 8.0)
    add_line(pen, root + Vector { x: 3.0, y: -1.5 }, root)
    add_line(pen, root + Vector { y: 3.2 }, root)
  }

  stroke(pen, "#f0e2c4", 0.8)
}

// It keeps a collar of the caterpillar's fur.
fn draw_body(pen: Pen) {
  pen.begin_path()
  for ring in 0..6 {
    add_circle(pen, Vector { x: -4.2 * F64(ring) }, 5.8 - 0.45 * F64(ring))
  }

  fill(pen, "#5a4a48")
  thorax = Vector { x: 6.0 }
  pen.begin_path()
  for hair in 0..44 {
    add_line(pen, thorax, thorax + Vector.toward(2.4 * F64(hair)) * (7.0 + 3.0 * scatter(hair)))
  }

  stroke(pen, "#d98a3d", 1.2)
  fill_circle(pen, Vector { x: 15.0 }, 3.8, "#2b1d1a")
}
