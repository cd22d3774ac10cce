// A number for every place on the map, such as its height, kept at the corners of a square grid.
import ./vector { Vector, blend }

pub const cell_size = 20.0
pub const columns = 211
pub const rows = 151
pub const map_size = Vector { x: F64(columns - 1) * cell_size, y: F64(rows - 1) * cell_size }

pub type Field { values: List<F64> }
  claim @values.size == columns * rows

pub fn is_on_map(place: Vector) -> Bool {
  0.0 <= place.x <= map_size.x and 0.0 <= place.y <= map_size.y
}

pub fn corner(column: Int, row: Int) -> Vector {
  Vector { x: F64(column) * cell_size, y: F64(row) * cell_size }
}

pub fn Field.new(value_at: fn(Vector) -> F64) -> Field {
  Field { values: List.filled_by(columns * rows, i => value_at(corner(i % columns, i / columns))) }
}

// Beyond the map, each edge's values carry on.
pub fn Field.at_corner(self, column: Int, row: Int) -> F64 {
  @values[row.clamp(0, rows - 1) * columns + column.clamp(0, columns - 1)]
}

pub fn Field.at(self, place: Vector) -> F64 {
  (x, y) = (place.x / cell_size, place.y / cell_size)
  (column, row) = (x.floor().to_int_clamped(-1, columns), y.floor().to_int_clamped(-1, rows))
  (across, down) = (x - x.floor(), y - y.floor())
  above = blend(@at_corner(column, row), @at_corner(column + 1, row), across)
  below = blend(@at_corner(column, row + 1), @at_corner(column + 1, row + 1), across)
  blend(above, below, down)
}

// Points the way that the field rises fastest, and is as long as its rise for each map unit.
pub fn Field.slope(self, place: Vector) -> Vector {
  (east, south) = (Vector { x: cell_size }, Vector { y: cell_size })
  rise = Vector {
    x: @at(place + east) - @at(place - east),
    y: @at(place + south) - @at(place - south),
  }

  rise / (2.0 * cell_size)
}

test "a plane reads back exactly, between the corners too" {
  plane = Field(place => 2.0 * place.x - place.y)
  expect plane.at(Vector { x: 105.0, y: 30.0 }) == 180.0
  expect plane.slope(Vector { x: 105.0, y: 30.0 }) == Vector { x: 2.0, y: -1.0 }
  expect plane.at(Vector { x: -500.0, y: 30.0 }) == -30.0
}

test "a twisted slope reads back too, which takes all four corners" (x: u16, y: u16) {
  place = Vector { x: F64(x) / 16.0, y: F64(y) / 22.0 }
  expect Field(it => it.x * it.y).at(place).is_near(place.x * place.y, 1e-6)
}
