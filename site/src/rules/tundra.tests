import ./samples { bare_plain, island, middle }

test "every island has plenty of willows, and a dry place to hatch beside one" {
  tundra = Tundra(u32(each(0..40)))
  start = tundra.hatching.place
  expect tundra.willows.size >= 25 and tundra.boulders.size >= 10
  expect tundra.land.is_dry(start) and tundra.clear_of_boulders(start) == start
  expect tundra.land.snow_depth(start) <= 60
  expect tundra.willows.any(willow => willow.root.distance_to(start) < 300.0)
}

test "no boulder covers a leaf, or closes the way past a shore or another boulder" {
  tundra = Tundra(u32(each(0..8)))
  expect tundra.leaves.all(leaf => tundra.land.is_dry(leaf.place))
  for i, boulder in tundra.boulders {
    (center, clearance) = (boulder.center, boulder.clearance())
    expect tundra.leaves.all(leaf => leaf.place.distance_to(center) > clearance)
    expect tundra.boulders[..i].all(
      it => it.center.distance_to(center) > it.clearance() + clearance
    )
    for step in 0..63 {
      expect tundra.land.is_dry(center + Vector.toward(0.1 * F64(step)) * clearance)
    }
  }
}

test "open ground doesn't turn a body aside" {
  step = middle + Vector { x: 3.0, y: 1.0 }
  expect bare_plain().settle(middle, step) == step
}

test "a boulder keeps a body out" {
  var tundra = bare_plain()
  tundra.boulders.push(Boulder { center: middle + Vector { x: 30.0 }, radius: 20.0 })
  expect tundra.settle(middle, middle + Vector { x: 5.0 }) == middle + Vector { x: 1.0 }
}

test "a body slides along a shore" {
  tundra = island(place => 2001.0 - place.x, _ => 0.0)
  place = tundra.settle(middle, middle + Vector { x: 2.0, y: 2.0 })
  expect place.x < 2001.0 and place.y == 1502.0
}
