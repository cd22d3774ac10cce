// A small map of the island, which shows how deep the snow drifts and which leaves are sweet,
// bitter or eaten.
import browser
import ../rules/field { columns, map_size, rows }
import ../rules/land { Land }
import ../rules/life { Life }
import ../rules/vector { ease }
import ./brush { Pen, add_circle, add_path, fill, hex, new_sheet, put_pixels, stroke }

pub fn new_drifts(land: Land) -> HTMLCanvasElement {
  new_sheet(columns, rows, sheet => paint_drifts(sheet, land)).canvas
}

fn paint_drifts(sheet: Pen, land: Land) {
  put_pixels(sheet, columns, rows, (x, y) => {
    ground = hex(0x8a6a45).blend(hex(0xf2f7ff), (land.snow.at_corner(x, y) / 120.0).clamp(0.0, 1.0))
    hex(0x1d3a55).blend(ground, ease(-3.0, 3.0, land.heights.at_corner(x, y)))
  })
}

pub fn draw(pen: Pen, drifts: HTMLCanvasElement, life: Life) {
  scale = F64(pen.canvas.width) / map_size.x
  pen.set_transform(scale, 0, 0, scale, 0, 0)
  pen.line_join = :round
  pen.draw_image(drifts, 0, 0, map_size.x, map_size.y)
  (eaten, bitter) = (life.summer.eaten, life.summer.bitter)

  // Wide marks show up on a phone, and narrow ones over them keep a leaf from hiding its neighbor.
  for width in [70.0, 30.0] {
    draw_leaves(pen, life, width, "#14161c", id => eaten.has(id))
    draw_leaves(pen, life, width, "#c23cf0", id => not eaten.has(id) and bitter.has(id))
    draw_leaves(pen, life, width, "#3fae2a", id => not eaten.has(id) and not bitter.has(id))
  }

  pen.begin_path()
  add_path(pen, life.summer.trail())
  stroke(pen, "#4a1d08", 20.0)
  pen.begin_path()
  add_circle(pen, life.summer.caterpillar.place, 75.0)
  fill(pen, "#ff6a1f")
  stroke(pen, "#ffffff", 30.0)
}

fn draw_leaves(pen: Pen, life: Life, width: F64, color: Str, is_drawn: fn(Int) -> Bool) {
  pen.begin_path()
  for id, leaf in life.tundra.leaves {
    corner = leaf.place - width / 2.0
    if is_drawn(id) { pen.rect(corner.x, corner.y, width, width) }
  }

  fill(pen, color)
}
