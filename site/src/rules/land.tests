import ./field { columns, corner, rows }
import ./samples { island, middle }

fn dry_corners(land: Land) -> List<Vector> {
  corners = List.filled_by(columns * rows, i => corner(i % columns, i / columns))
  corners.filter(place => land.is_dry(place))
}

fn mean_depth(land: Land, places: [Vector]) -> Int {
  places.sum(place => Int(land.snow_depth(place))) / places.size
}

test "the sea surrounds every island" {
  land = Land(u32(each(0..6)))
  for column in 0..columns {
    expect not land.is_dry(corner(column, 0)) and not land.is_dry(corner(column, rows - 1))
  }

  for row in 0..rows {
    expect not land.is_dry(corner(0, row)) and not land.is_dry(corner(columns - 1, row))
  }

  expect dry_corners(land).size > columns * rows / 3
}

test "ridges are nearly bare, and drifts run from nothing to the deepest" {
  land = Land(u32(each(0..6)))
  places = dry_corners(land)
  ridges = places.filter(place => land.heights.at(place) > 105.0)
  lowland = places.filter(place => land.heights.at(place) < 40.0)
  expect mean_depth(land, ridges) < 10 and mean_depth(land, lowland) > 50
  expect places.any(place => land.snow_depth(place) == 0)
  expect places.any(place => land.snow_depth(place) == calendar.deepest_snow)
}

test "a seed always gives the same island" { expect Land(7) == Land(7) and Land(7) != Land(8) }

test "the snow's depth is that of the very spot, rounded up, and from 0 to 140 cm" {
  land = island(_ => 50.0, place => (place.x - middle.x) + 2.0 * (place.y - middle.y)).land
  (x, y, depth) = each(
    (-5.0, 0.0, 0),
    (0.0, 0.0, 0),
    (0.25, 0.0, 1),
    (10.0, 0.0, 10),
    (10.25, 15.0, 41),
    (500.0, 0.0, 140),
  )
  expect land.snow_depth(middle + Vector { x, y }) == depth
}
