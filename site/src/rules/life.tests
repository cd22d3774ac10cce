import ./calendar { date, frost_tick }
import ./samples { bare_plain, island, middle, with_leaves }
import ./warmth

fn Life.finish_summer(edit self, controls: Controls) {
  for _ in 0..frost_tick { _ = @advance(controls) }
}

// The snow is 10 cm deep in the middle, and 100 cm from a little way east of it.
fn island_with_drift() -> Tundra {
  island(_ => 50.0, place => if place.x > 2100.0 { 100.0 } else { 10.0 })
}

test "freezing in a deep drift means a late thaw, in the very same place" {
  var life = Life(island_with_drift())
  expect date(life.summer.day()) == "June 4"
  for _ in 0..900 { _ = life.advance(Controls { posture: :crawling }) }
  life.finish_summer(Controls {})
  frozen_at = life.summer.caterpillar.spot()
  expect life.snow_here() == 100
  life.overwinter()
  expect life.summer.caterpillar.spot() == frozen_at
  expect date(life.summer.day()) == "June 26"
  expect date(life.thaw_of(0)) == "June 4" and date(life.thaw_of(1)) == "June 26"
}

test "winter doesn't come early, or twice" {
  var life = Life(bare_plain())
  _ = life.advance(Controls {})
  life.overwinter()
  expect life.seasons.size == 0
  life.finish_summer(Controls {})
  life.overwinter()
  life.overwinter()
  expect life.seasons.size == 1
}

test "leaves grow back each summer, and the seventh winter makes a moth" {
  var life = Life(with_leaves(bare_plain(), [5.0, -5.0]))
  for summer in 1..=7 {
    expect not life.is_moth()
    life.finish_summer(Controls {})
    life.overwinter()
    expect life.total_leaves() == 2 * summer
  }

  life.finish_summer(Controls { posture: :crawling })
  expect life.is_moth() and life.total_leaves() == 14 and life.summer.caterpillar.place == middle
}

test "a life that's saved and restored is the same life" (seed: u32, moves: List<Move>) {
  set_time_limit(120s)
  var life = Life(Tundra(seed))
  for move in moves {
    for _ in 0..Int(move.ticks) { _ = life.advance(move.controls()) }
    expect life.tundra.land.is_dry(life.summer.caterpillar.place)
  }

  life.finish_summer(Controls { posture: :curled })
  life.overwinter()
  saved = json.decode<List<Season>>(json.encode(life.seasons))
  expect saved.size == 1
  restored = Life(life.tundra.value, [saved[0]])
  expect restored.summer == life.summer and restored.seasons == life.seasons
}

data Move { ticks: u8, turn: i8, posture: warmth.Posture }

fn Move.controls(self) -> Controls {
  target = middle + Vector.toward(F64(@turn)) * 3000.0
  Controls { steering: :toward(target), posture: @posture }
}

test "a leaf is bitter after each summer that it's eaten in, and its neighbor stays sweet" {
  tundra = with_leaves(bare_plain(), [20.0, 41.0])
  var life = Life(tundra)
  var gifts = List<Int>(), bitter_in = List<Int>()
  for summer in 1..=7 {
    if life.summer.taste_of(0) == :bitter { bitter_in.push(summer) }
    expect life.summer.taste_of(1) == :young

    // A ball doesn't eat.
    life.finish_summer(Controls { posture: if summer is 4 | 6 { :curled } else { :resting } })
    gifts.push(life.summer.growth)
    life.overwinter()
  }

  expect gifts == [5, 1, 1, 0, 5, 0, 5] and bitter_in == [2, 3, 4, 6]
  expect life.total_leaves() == 5 and life.total_growth() == 17
  expect life.summer.taste_of(0) == :bitter and Life(tundra).summer.taste_of(0) == :young
}
