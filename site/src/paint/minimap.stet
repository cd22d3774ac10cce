// A small map of the island, which shows how deep the snow drifts and which leaves are sweet,
// bitter or eaten.
import browser
import ../rules/field { columns, map_size, rows }
import ../rules/land { Land }
import ../rules/life { Life }
import ../rules/vector { ease }
import ./brush { Pen, add_circle, add_path, fill, hex, new_sheet, put_pixels, stroke }

pub fn paint_drifts(land: Land) -> HTMLCanvasElement {
  sheet = new_sheet(columns, rows)
  put_pixels(sheet, columns, rows, (x, y) => {
    ground = hex(0x8a6a45).blend(hex(0xf2f7ff), (land.snow.at_corner(x, y) / 120.0).clamp(0.0, 1.0))
    hex(0x1d3a55).blend(ground, ease(-3.0, 3.0, land.heights.at_corner(x, y)))
  })

  sheet.canvas
}

pub fn draw(pen: Pen, drifts: HTMLCanvasElement, life: Life) {
  scale = F64(pen.canvas.width) / map_size.x
  pen.set_transform(scale, 0, 0, scale, 0, 0)
  pen.line_join = :round
  pen.draw_image(drifts, 0, 0, map_size.x, map_size.y)
  summer = life.summer
  draw_leaves(pen, life, "#14161c", id => summer.eaten.has(id))
  draw_leaves(pen, life, "#c23cf0", id => not summer.eaten.has(id) and summer.bitter.has(id))
  draw_leaves(pen, life, "#3fae2a", id => not summer.eaten.has(id) and not summer.bitter.has(id))
  pen.begin_path()
  add_path(pen, life.summer.trail())
  stroke(pen, "#4a1d08", 20.0)
  pen.begin_path()
  add_circle(pen, life.summer.caterpillar.place, 75.0)
  fill(pen, "#ff6a1f")
  stroke(pen, "#ffffff", 30.0)
}

fn draw_leaves(pen: Pen, life: Life, color: Str, is_drawn: fn(Int) -> Bool) {
  pen.begin_path()
  for id, leaf in life.tundra.leaves {
    if is_drawn(id) { pen.rect(leaf.place.x - 15.0, leaf.place.y - 15.0, 30, 30) }
  }

  fill(pen, color)
}
