import ./caterpillar { Controls }
import ./life { Life }
import ./tundra { Spot, Tundra }

// A straight trail of 51 footprints, 20 units apart.
fn season(start: Vector, direction: Vector) -> Season {
  trail = List.filled_by(51, i => start + direction * (20.0 * F64(i)))
  Season { end: Spot { place: trail[50], heading: 0.0 }, leaves: 0, trail }
}

const corner = Vector { x: 1000.0 }

fn east_then_south() -> Flight {
  Flight([season(Vector {}, Vector { x: 1.0 }), season(corner, Vector { y: 1.0 })])
}

fn is_at(flight: Flight, seconds: F64, x: F64, y: F64) -> Bool {
  flight.place(seconds) is some(place) and place.distance_to(Vector { x, y }) < 1e-6
}

test "it flies from the last winter's spot back to where it hatched" {
  flight = east_then_south()
  expect is_at(flight, 0.0, 1000.0, 1000.0) and is_at(flight, 3.0, 1000.0, 1000.0)
  expect is_at(flight, 5.0, 1000.0, 600.0) and flight.flown(5.0).last()?.summer == 1
  expect is_at(flight, 11.0, 420.0, 0.0) and flight.flown(11.0).last()?.summer == 0
  expect is_at(flight, flight.seconds(), 0.0, 0.0) and flight.flown(flight.seconds()).size == 102
}

test "it passes close over every footprint" {
  flight = east_then_south()
  places = List.filled_by(800, frame => F64(frame) / 60.0).filter_map(time => flight.place(time))
  expect flight.route.all(point => places.any(place => place.distance_to(point.place) < 25.0))
}

test "a long life still takes 45 seconds, and one with no trail doesn't fail" {
  expect Flight(List.filled(30, season(corner, Vector {}))).seconds().is_near(45.0, 1e-9)
  expect Flight([]).place(4.0) is none and Flight([]).flown(4.0).is_empty()
}

// Every five days it crawls, veers, and then rolls for a day.
fn wandering(tick: Int) -> Controls {
  match tick % 300 {
    0..=219 => Controls { posture: :crawling }
    220..=239 => Controls { steering: :left, posture: :crawling }
    else => Controls { posture: :curled }
  }
}

// Lives seven summers, and returns where the caterpillar was at every tick of each.
fn wander(edit life: Life) -> List<List<Vector>> {
  var paths = List<List<Vector>>()
  while not life.is_moth() {
    var path: List<Vector> = [life.summer.caterpillar.place]
    while not life.summer.is_over() {
      _ = life.advance(wandering(life.summer.tick))
      path.push(life.summer.caterpillar.place)
    }

    paths.push(path)
    life.overwinter()
  }

  paths
}

fn is_near_any(place: Vector, others: [Vector], distance: F64) -> Bool {
  others.any(other => other.distance_to(place) < distance)
}

test "it flies over all the ground that was really crawled, and nowhere else" {
  var life = Life(Tundra(u32(each(7, 1))))
  paths = wander(edit life)
  flight = Flight(life.seasons)
  var flown = List.filled(7, List<Vector>())
  for frame in 0..(60.0 * flight.seconds()).to_int_clamped(0, 3000) {
    seconds = F64(frame) / 60.0
    point = flight.flown(seconds).last() else panic("it has a route")
    flown[point.summer].push(flight.place(seconds) else panic("it has a route"))
  }

  // The moth cuts corners, by less than three footprints.
  for summer, path in paths {
    expect life.seasons[summer].trail.size > 20
    expect path.all(place => is_near_any(place, flown[summer], 66.0))
    expect flown[summer].all(place => is_near_any(place, path, 66.0))
  }

  expect is_at(flight, 0.0, life.summer.caterpillar.place.x, life.summer.caterpillar.place.y)
  expect is_at(flight, flight.seconds(), life.tundra.hatching.place.x, life.tundra.hatching.place.y)
}

test "growth decides the moth's wingspan, and what it's called" {
  expect [0, 69, 70, 1054].map(wingspan) == [28, 28, 29, 43]
  for (least, most, name) in [
    (0, 299, "A wisp of a moth"),
    (300, 699, "A slender moth"),
    (700, 1199, "A sturdy moth"),
    (1200, 1799, "A splendid moth"),
    (1800, 20_000, "A magnificent moth"),
  ] {
    expect description(least) == name and description(most) == name
  }
}
