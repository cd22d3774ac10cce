// Traces the edges of shores, snowfields and contours.
import ../rules/field { Field, corner }
import ../rules/vector { Vector }
import ./camera { Patch }

// A corner that's above the level, and the step from it to a neighbor that isn't.
data Crossing { column: Int, row: Int, across: Int, down: Int }

data Region { field: read Field, level: F64, patch: Patch }

// Closed loops around the parts of the patch where the field is above the level. A hole's loop
// runs the other way round.
pub fn outlines(field: Field, level: F64, patch: Patch) -> List<List<Vector>> {
  region = Region { field, level, patch }
  var loops = List<List<Vector>>(), traced = Set<Int>()
  for row in patch.top..=patch.bottom {
    var was_inside = false
    for column in patch.left..=patch.right {
      is_inside = field.at_corner(column, row) > level
      if is_inside and not was_inside and not traced.has(corner_id(column, row)) {
        loops.push(region.trace_from(Crossing { column, row, across: -1, down: 0 }, edit traced))
      }

      was_inside = is_inside
    }
  }

  loops
}

fn corner_id(column: Int, row: Int) -> Int { row * 10_000 + column }

// Every loop has a westward crossing, so those are the ones that are marked as traced.
fn Region.trace_from(self, start: Crossing, edit traced: Set<Int>) -> List<Vector> {
  var points = List<Vector>(), crossing = start
  loop {
    if crossing.across == -1 { traced.add(corner_id(crossing.column, crossing.row)) }
    points.push(@point_of(crossing))
    crossing = @after(crossing)
    if crossing == start { return points }
  }
}

// Walks along the edge, keeping the outside on the left.
fn Region.after(self, crossing: Crossing) -> Crossing {
  (across, down) = (-crossing.down, crossing.across)
  (column, row) = (crossing.column + across, crossing.row + down)
  if not @has(column, row) { return Crossing { ..crossing, across, down } }
  (next_column, next_row) = (column + crossing.across, row + crossing.down)
  if not @has(next_column, next_row) { return Crossing { ..crossing, column, row } }
  Crossing { column: next_column, row: next_row, across: -across, down: -down }
}

fn Region.has(self, column: Int, row: Int) -> Bool {
  @patch.left <= column <= @patch.right
    and @patch.top <= row <= @patch.bottom
    and @field.at_corner(column, row) > @level
}

fn Region.point_of(self, crossing: Crossing) -> Vector {
  (column, row) = (crossing.column + crossing.across, crossing.row + crossing.down)
  (inner, outer) = (@field.at_corner(crossing.column, crossing.row), @field.at_corner(column, row))
  share = if outer > @level { 0.5 } else { (inner - @level) / (inner - outer) }
  corner(crossing.column, crossing.row).blend(corner(column, row), share)
}
