import math { pi }
import ./samples { bare_plain, island, middle, sun_in_east, sun_in_south }

test "the sun goes round clockwise" {
  expect bearing(sun_in_east).is_near(0.0, 1e-9) and bearing(sun_in_south).is_near(pi / 2.0, 1e-9)
}

test "either flank catches the sun, and neither end does" {
  expect broadside(1.0, 1.0) == 0.0 and broadside(1.0 + pi, 1.0) < 1e-9
  expect broadside(pi / 2.0, 0.0) == 1.0 and broadside(-pi / 2.0, 0.0) == 1.0
}

test "a boulder's shadow falls away from the sun" {
  var tundra = bare_plain()
  tundra.boulders.push(Boulder { center: middle, radius: 20.0 })
  (west, east) = (middle - Vector { x: 60.0 }, middle + Vector { x: 60.0 })
  expect light(tundra, west, sun_in_east) == 0.15
  expect light(tundra, east, sun_in_east) == 1.0
  expect light(tundra, west, sun_in_south) == 1.0
  expect light(tundra, middle - Vector { x: 90.0 }, sun_in_east) == 1.0
}

test "a steep hill to the east shades its foot until the sun moves on" {
  tundra = island(place => 0.3 * place.x, _ => 0.0)
  expect light(tundra, middle, sun_in_east) == 0.25
  expect light(tundra, middle, sun_in_south) == 1.0
}
