import math { pi }
import ./samples { bare_plain, island, middle, sun_in_east, sun_in_south }
import ./tundra { Boulder }

const crawl = Controls { posture: :crawling }
const curl_up = Controls { posture: :curled }

fn facing_east(heat: Warmth = waking_warmth) -> Caterpillar {
  Caterpillar { ..Caterpillar(Spot { place: middle, heading: 0.0 }), warmth: heat }
}

// The sun stands still here.
fn Caterpillar.after(
  take self,
  ticks: Int,
  controls: Controls,
  tundra: Tundra,
  sun: Tick = sun_in_south,
) -> Caterpillar {
  for _ in 0..ticks { @advance(controls, tundra, sun) }
  self
}

test "a step is 20 units a second when frozen, and 5 more for each degree" {
  (heat, speed) = each((0, 20.0), (10_000, 70.0), (32_000, 180.0))
  uphill = island(place => 0.2 * place.x, _ => 0.0)
  for tundra in [bare_plain(), uphill] {
    moved = facing_east(heat).after(1, crawl, tundra).place - middle
    expect (moved.x * 60.0).is_near(speed, 1e-6) and moved.y == 0.0
  }
}

test "basking broadside warms it, and basking end-on hardly does" {
  expect facing_east().after(240, Controls {}, bare_plain(), sun: sun_in_south).warmth > 29_000
  expect facing_east().after(240, Controls {}, bare_plain(), sun: sun_in_east).warmth <= 5000
}

test "it catches the sun by how it lies, and by the shade that it's in" {
  var shady = bare_plain()
  shady.boulders.push(Boulder { center: middle + Vector { y: 60.0 }, radius: 30.0 })
  ball = facing_east().after(1, curl_up, bare_plain())
  expect facing_east().exposure(bare_plain(), sun_in_south).sunshine == 100
  expect facing_east().exposure(bare_plain(), sun_in_east).sunshine == 10
  expect facing_east().exposure(shady, sun_in_south).sunshine == 15
  expect ball.exposure(bare_plain(), each(sun_in_east, sun_in_south)).sunshine == 37
}

test "on level ground, a step is the same length whichever way it faces" (heat: Warmth, turn: i8) {
  start = Caterpillar { ..Caterpillar(Spot { place: middle, heading: F64(turn) }), warmth: heat }
  moved = start.after(1, crawl, bare_plain()).place - middle
  expect (60.0 * moved.x.hypot(moved.y)).is_near(20.0 + F64(heat) / 200.0, 1e-6)
}

test "stopping to bask first gets it further than crawling cold" {
  tundra = bare_plain()
  rested = facing_east().after(120, Controls {}, tundra).after(480, crawl, tundra)
  hasty = facing_east().after(600, crawl, tundra)
  expect rested.place.x > hasty.place.x
}

test "a turn bends the body, and then the tail follows" {
  tundra = bare_plain()
  turning = facing_east().after(10, Controls { steering: :right }, tundra)
  expect turning.place == middle
  expect turning.spine[0] > 0.3 and turning.spine[segment_count - 1] < 0.01
  settled = turning.after(150, Controls {}, tundra)
  expect settled.spine.all(angle => angle.is_near(0.7, 0.01))
}

test "it turns the short way toward a target, and stops when it faces it" {
  north = Controls { steering: :toward(middle - Vector { y: 100.0 }) }
  expect facing_east().after(60, north, bare_plain()).heading.is_near(-pi / 2.0, 1e-9)
}

test "curled up, it rolls downhill faster than it can crawl, and stops when it uncurls" {
  slope = island(place => 500.0 - 0.15 * place.y, _ => 0.0)
  ball = facing_east().after(120, curl_up, slope)
  expect ball.rolling.y > 200.0 and ball.place.x == middle.x
  expect ball.after(30, Controls {}, slope).place == ball.place
}

test "a cold ball rolls just as a warm one does" {
  slope = island(place => 500.0 - 0.15 * place.y, _ => 0.0)
  (cold, warm) = (facing_east(0), facing_east(32_000))
  expect cold.after(120, curl_up, slope).place == warm.after(120, curl_up, slope).place
}

test "a ball stays put on level ground" {
  expect facing_east().after(120, curl_up, bare_plain()).place == middle
}

test "a ball bounces off a boulder, and never passes through" {
  var slope = island(place => 900.0 - 0.3 * place.y, _ => 0.0)
  slope.boulders.push(Boulder { center: middle + Vector { y: 600.0 }, radius: 15.0 })
  var ball = facing_east(), has_bounced = false
  for _ in 0..300 {
    ball.advance(curl_up, slope, 0)
    has_bounced = has_bounced or ball.rolling.y < -50.0
    expect ball.place.y < middle.y + 580.0
  }

  expect has_bounced
}

test "a shore or a boulder never hurries a crawl, and never traps it" {
  tundra = Tundra(u32(each(7, 1, 2)))
  var turned_aside = 0
  for way in 0..12 {
    var body = Caterpillar(Spot { place: tundra.hatching.place, heading: pi * F64(way) / 6.0 })
    for tick in 0..4200 {
      (start, full_step) = (copy body.place, (20.0 + F64(body.warmth) / 200.0) / 60.0)
      body.advance(crawl, tundra, tick)
      moved = start.distance_to(body.place)
      if not moved.is_near(full_step, 1e-6) { turned_aside += 1 }

      // A shore nudges it inland by a fifth of a unit.
      expect moved <= full_step + 0.2
      expect tundra.boulders.all(boulder => boulder.center.distance_to(body.place) > boulder.radius)
    }

    home = Controls { steering: :toward(tundra.hatching.place), posture: :crawling }
    expect body.after(180, home, tundra).place.distance_to(body.place) > 20.0
  }

  expect turned_aside > 1000
}
