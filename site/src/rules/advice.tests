import ./caterpillar { Controls }
import ./samples { bare_plain, island, middle }
import ./tundra { Boulder, Spot }

const crawl = Controls { posture: :crawling }

fn Life.after(take self, ticks: Int, controls: Controls) -> Life {
  for _ in 0..ticks { _ = @advance(controls) }
  self
}

test "following the advice warms a cold caterpillar" {
  // It faces east, and on June 10 so does the sun.
  cold = Life(island(_ => 50.0, _ => 36.0))
  expect for_life(cold) == :turn_broadside
  expect for_life(cold.after(5, crawl)) == :lie_still
  turned = cold.after(60, Controls { steering: :toward(middle + Vector { y: 50.0 }) })
  expect for_life(turned) == :keep_basking
  expect for_life(turned.after(150, Controls {})) == :go_eat
  expect for_life(turned.after(150, Controls {}).after(5, crawl)) is none
}

test "it points out snow, shade and slopes" {
  snowfield = island(_ => 50.0, place => if place.x > middle.x { 90.0 } else { 0.0 })
  expect for_life(Life(snowfield).after(30, crawl)) == :leave_snow
  var shady = island(_ => 50.0, _ => 36.0)
  shady.boulders.push(Boulder { center: middle + Vector { x: 60.0 }, radius: 30.0 })
  expect for_life(Life(shady)) == :leave_shade
  expect for_life(Life(island(place => 900.0 - 0.2 * place.x, _ => 0.0)).after(5, crawl)) == :roll
  expect for_life(Life(island(place => 0.2 * place.x, _ => 0.0)).after(5, crawl)) != :roll
}

test "the last two weeks are about where to freeze, except in the last summer" {
  expect for_life(Life(bare_plain()).after(56 * 60 - 1, Controls {})) != :stay_here
  expect for_life(Life(bare_plain()).after(56 * 60, Controls {})) == :stay_here
  expect for_life(Life(island(_ => 50.0, _ => 80.0)).after(40 * 60, Controls {})) == :leave_drift
  season = life.Season { end: Spot { place: middle, heading: 0.0 }, leaves: 0, trail: [] }
  last_summer = Life(bare_plain(), seasons: List.filled(6, season))
  expect for_life(last_summer.after(60 * 60, Controls {})) == :last_meal
}

test "ten days before the frost, 19 cm is thin, and 20 cm is worth a climb" {
  (snow, advice) = each((19.0, Advice.stay_here), (20.0, Advice.leave_drift))
  life = Life(island(_ => 50.0, _ => snow)).after(55 * 60, Controls {})
  expect days_until_frost(life.summer.day()) == 10 and for_life(life) == advice
}
