// The lines that each summer leaves on the map.
import browser
import ../rules/vector { Vector }
import ./brush { Pen, add_path, stroke }

pub fn draw_faint(pen: Pen, trail: [Vector], color: Str) {
  pen.begin_path()
  add_path(pen, trail)
  stroke(pen, color, 5.0)
}
