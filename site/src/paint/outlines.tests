const center = Vector { x: 1000.0, y: 1000.0 }
const around = Patch { left: 20, top: 20, right: 80, bottom: 80 }

test "a ring has an outer loop and an inner one, each in the right place" {
  ring = Field(place => 50.0 - (place.distance_to(center) - 300.0).abs())
  [outer, inner] = outlines(ring, 10.0, around) else panic("a ring has two edges")
  expect outer.all(point => point.distance_to(center).is_near(340.0, 0.5))
  expect inner.all(point => point.distance_to(center).is_near(260.0, 0.5))
}

test "a field that's all above the level is closed off at the patch's edge" {
  expect outlines(Field(_ => 1.0), 0.0, around).map(points => points.size) == [4 * 61]
  expect outlines(Field(_ => 1.0), 1.0, around).is_empty()
}
