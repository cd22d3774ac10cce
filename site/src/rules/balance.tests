// A simple player lives whole lives here, to check that the game's choices really matter.
import math
import ./calendar { first_tick_of }
import ./caterpillar { Controls }
import ./field { columns, corner, rows }
import ./life { Life }
import ./sun
import ./tundra { Tundra }
import ./vector { Vector }

type Wintering = on_a_ridge | in_a_drift | anywhere

data Player {
  basks: Bool,
  wintering: Wintering,
  prefers_sweet: Bool = false,
  is_basking: Bool = false,
  shelter: Vector? = none,
}

fn sensible_life(seed: u32) -> Life {
  Player { basks: true, wintering: :on_a_ridge }.live_life(seed)
}

fn Player.live_life(take self, seed: u32) -> Life {
  var life = Life(Tundra(seed))
  while not life.is_moth() {
    @shelter = none
    while not life.summer.is_over() {
      controls = @decide(life)
      for _ in 0..5 { _ = life.advance(controls) }
    }

    life.overwinter()
  }

  life
}

fn Player.decide(edit self, life: Life) -> Controls {
  (body, tick) = (life.summer.caterpillar, life.summer.tick)
  is_sunny = sun.light(life.tundra, body.place, tick) > 0.9
    and not life.tundra.land.is_snowy(body.place, tick)
  @is_basking = @basks and is_sunny and body.warmth < (if @is_basking { 26_000 } else { 15_000 })
  if @is_basking {
    flank = Vector.toward(sun.bearing(tick) + math.pi / 2.0)
    way = if flank.dot(Vector.toward(body.heading)) > 0.0 { flank } else { -flank }
    return Controls { steering: :toward(body.place + way) }
  }

  is_time_to_climb = tick >= first_tick_of(62) and life.seasons.size < 6 and @wintering != :anywhere
  if is_time_to_climb and @shelter is none { @shelter = nearest_shelter(life, @wintering) }
  is_fussy = @prefers_sweet and tick < first_tick_of(50)
  target = @shelter
    else nearest_leaf(life, is_fussy)
    else nearest_leaf(life, false)
    else return Controls {}
  is_there = body.place.distance_to(target) < 10.0
  Controls { steering: :toward(target), posture: if is_there { :resting } else { :crawling } }
}

fn nearest(life: Life, places: [Vector]) -> Vector? {
  places.min_by(place => place.distance_to(life.summer.caterpillar.place).to_int_clamped())
}

fn nearest_leaf(life: Life, must_be_sweet: Bool) -> Vector? {
  var places = List<Vector>()
  for id, leaf in life.tundra.leaves {
    if must_be_sweet and life.summer.taste_of(id) == :bitter { continue }
    is_buried = life.tundra.land.is_snowy(leaf.place, life.summer.tick)
    if not is_buried and not life.summer.eaten.has(id) { places.push(leaf.place) }
  }

  // It can't find its way round water, and would push at the shore all summer.
  here = life.summer.caterpillar.place
  places.sort_by(place => place.distance_to(here).to_int_clamped())
  places.first_where(place => is_dry_between(life, here, place)) else places.first()
}

fn is_dry_between(life: Life, from: Vector, to: Vector) -> Bool {
  for step in 1..=20 {
    if not life.tundra.land.is_dry(from.blend(to, F64(step) / 20.0)) { return false }
  }

  true
}

fn nearest_shelter(life: Life, wintering: Wintering) -> Vector? {
  land = life.tundra.land
  corners = List.filled_by(columns * rows, i => corner(i % columns, i / columns))
  nearest(
    life,
    corners.filter(
      place => land.is_dry(place) and match wintering {
        :on_a_ridge => land.snow_depth(place) < 12
        :in_a_drift => land.snow_depth(place) > 110
        :anywhere => false
      }
    ),
  )
}

test "basking beats never basking, and heading for thin snow beats heading for a deep drift" {
  seed = u32(each(7, 1, 2))
  wise = sensible_life(seed).total_leaves()
  hasty = Player { basks: false, wintering: :on_a_ridge }.live_life(seed).total_leaves()
  buried = Player { basks: true, wintering: :in_a_drift }.live_life(seed).total_leaves()
  expect wise > hasty * 11 / 10 and wise > buried * 11 / 10
}

fn growth_on_twenty_islands(wintering: Wintering) -> Int {
  player = Player { basks: true, wintering, prefers_sweet: true }
  List.filled_by(20, i => player.live_life(u32(i + 1)).total_growth()).sum()
}

test "climbing to thin snow gives over a tenth more growth than eating until the frost" {
  set_time_limit(300s)
  expect 10 * growth_on_twenty_islands(:on_a_ridge) > 11 * growth_on_twenty_islands(:anywhere)
}
