import ./field { columns, corner, rows }
import ./samples { bare_plain, island, middle }

test "every island has plenty of willows, and a dry place to hatch beside one" {
  tundra = Tundra(u32(each(0..40)))
  start = tundra.hatching.place
  expect tundra.willows.size >= 25 and tundra.boulders.size >= 10
  expect tundra.land.is_dry(start) and tundra.clear_of_boulders(start) == start
  expect tundra.land.snow_depth(start) <= 60
  expect tundra.willows.any(willow => willow.root.distance_to(start) < 300.0)
}

test "no boulder covers a leaf, or closes the way past a shore or another boulder" {
  tundra = Tundra(u32(each(0..8)))
  expect tundra.leaves.all(leaf => tundra.land.is_dry(leaf.place))
  for i, boulder in tundra.boulders {
    (center, clearance) = (boulder.center, boulder.clearance())
    expect tundra.leaves.all(leaf => leaf.place.distance_to(center) > clearance)
    expect tundra.boulders[..i].all(
      it => it.center.distance_to(center) > it.clearance() + clearance
    )
    for step in 0..63 {
      expect tundra.land.is_dry(center + Vector.toward(0.1 * F64(step)) * clearance)
    }
  }
}

// A save holds only the seed. If these figures change, then people's caterpillars will wake on
// other dates, or in a lake that they can't leave. So keep the old way of making saved islands.
test "a seed makes the island that it did when lives were saved on it" {
  (seed, expected) = each(
    (7, [78_513_880, 605_554, 1_999_772, 290_637, 4399]),
    (1, [83_811_900, 608_953, 1_961_716, 285_443, 4868]),
    (999_999, [86_667_720, 679_138, 1_779_679, 292_228, 6658]),
  )
  tundra = Tundra(u32(seed))
  corners = List.filled_by(columns * rows, i => corner(i % columns, i / columns))
  dry = corners.filter(place => tundra.land.is_dry(place))
  snow = dry.sum(place => Int(tundra.land.snow_depth(place)))
  leaves = tundra.leaves.map(leaf => leaf.place)
  boulders = tundra.boulders.map(boulder => boulder.center)
  expect [total(dry), snow, total(leaves), total(boulders), total([tundra.hatching.place])]
    == expected
}

fn total(places: [Vector]) -> Int {
  places.sum(place => (place.x + 2.0 * place.y).to_int_clamped())
}

test "open ground doesn't turn a body aside" {
  step = middle + Vector { x: 3.0, y: 1.0 }
  expect bare_plain().settle(middle, step) == step
}

test "a boulder keeps a body out" {
  var tundra = bare_plain()
  tundra.boulders.push(Boulder { center: middle + Vector { x: 30.0 }, radius: 20.0 })
  expect tundra.settle(middle, middle + Vector { x: 5.0 }) == middle + Vector { x: 1.0 }
}

test "a body slides along a shore" {
  tundra = island(place => 2001.0 - place.x, _ => 0.0)
  place = tundra.settle(middle, middle + Vector { x: 2.0, y: 2.0 })
  expect place.x < 2001.0 and place.y == 1502.0
}
