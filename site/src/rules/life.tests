import ./calendar { date, frost_tick }
import ./samples { bare_plain, island, middle, with_leaves }
import ./warmth

fn Life.finish_summer(edit self, controls: Controls) {
  for _ in 0..frost_tick { _ = @advance(controls) }
}

// The snow is 10 cm deep in the middle, and 100 cm from a little way east of it.
fn island_with_drift() -> Tundra {
  island(_ => 50.0, place => if place.x > 2100.0 { 100.0 } else { 10.0 })
}

test "freezing in a deep drift means a late thaw, in the very same place" {
  var life = Life(island_with_drift())
  expect date(life.summer.day()) == "June 4"
  for _ in 0..900 { _ = life.advance(Controls { posture: :crawling }) }
  life.finish_summer(Controls {})
  frozen_at = life.summer.caterpillar.spot()
  expect life.snow_here() == 100
  life.overwinter()
  expect life.summer.caterpillar.spot() == frozen_at
  expect date(life.summer.day()) == "June 26"
  expect date(life.thaw_of(0)) == "June 4" and date(life.thaw_of(1)) == "June 26"
}

test "winter doesn't come early, or twice" {
  var life = Life(bare_plain())
  _ = life.advance(Controls {})
  life.overwinter()
  expect life.seasons.size == 0
  life.finish_summer(Controls {})
  life.overwinter()
  life.overwinter()
  expect life.seasons.size == 1
}

test "leaves grow back each summer, and the seventh winter makes a moth" {
  var life = Life(with_leaves(bare_plain(), [5.0, -5.0]))
  for summer in 1..=7 {
    expect not life.is_moth()
    life.finish_summer(Controls {})
    life.overwinter()
    expect life.total_leaves() == 2 * summer
  }

  life.finish_summer(Controls { posture: :crawling })
  expect life.is_moth() and life.total_leaves() == 14 and life.summer.caterpillar.place == middle
}

test "a life that's saved and restored is the same life" (seed: u32, moves: List<Move>) {
  set_time_limit(120s)
  var life = Life(Tundra(seed))
  for move in moves {
    for _ in 0..Int(move.ticks) { _ = life.advance(move.controls()) }
    expect life.tundra.land.is_dry(life.summer.caterpillar.place)
  }

  life.finish_summer(Controls { posture: :curled })
  life.overwinter()
  saved = json.decode<List<Season>>(json.encode(life.seasons))
  expect saved.size == 1
  restored = Life(life.tundra.value, [saved[0]])
  expect restored.summer == life.summer and restored.seasons == life.seasons
}

data Move { ticks: u8, turn: i8, posture: warmth.Posture }

fn Move.controls(self) -> Controls {
  target = middle + Vector.toward(F64(@turn)) * 3000.0
  Controls { steering: :toward(target), posture: @posture }
}

test "a leaf is bitter after each summer that it's eaten in, and its neighbor stays sweet" {
  tundra = with_leaves(bare_plain(), [20.0, 41.0])
  var life = Life(tundra)
  var gifts = List<Int>(), bitter_in = List<Int>()
  for summer in 1..=7 {
    if life.summer.taste_of(0) == :bitter { bitter_in.push(summer) }
    expect life.summer.taste_of(1) == :young

    // A ball doesn't eat.
    life.finish_summer(Controls { posture: if summer is 4 | 6 { :curled } else { :resting } })
    gifts.push(life.summer.growth)
    life.overwinter()
  }

  expect gifts == [5, 1, 1, 0, 5, 0, 5] and bitter_in == [2, 3, 4, 6]
  expect life.total_leaves() == 5 and life.total_growth() == 17
  expect life.summer.taste_of(0) == :bitter and Life(tundra).summer.taste_of(0) == :young
}

// A life among leaves at these distances, whose one earlier summer gave this much growth.
fn grown_to(growth: Size, distances: [F64]) -> Life {
  tundra = with_leaves(bare_plain(), distances)
  earlier = Season { end: tundra.hatching, leaves: growth, trail: [], counted_growth: growth }
  Life(tundra, seasons: [earlier])
}

test "each full 200 of growth brings a moult and 3 more units of reach, up to six" {
  (growth, moults, reach) = each(
    (0, 0, 25.0),
    (199, 0, 25.0),
    (200, 1, 28.0),
    (1199, 5, 40.0),
    (1200, 6, 43.0),
    (2000, 6, 43.0),
  )
  var life = grown_to(growth, [reach, reach - 1.0, 0.01 - reach])
  life.finish_summer(Controls {})
  expect life.summer.moults == moults and life.summer.eaten.keys() == [1, 2]
}

test "it only moults in winter, however much it eats, and then maybe twice" {
  var life = grown_to(each(190, 199), List.filled(44, 5.0) + [25.0, 30.0, 31.0])
  life.finish_summer(Controls {})
  expect life.summer.growth == 220 and life.summer.moults == 0 and life.summer.leaf_count() == 44
  life.overwinter()
  life.finish_summer(Controls {})
  expect life.summer.moults == 2 and life.summer.eaten.keys()[44..] == [44, 45]
}

test "moults don't change how it warms or crawls" {
  var hatchling = grown_to(0, []), grown = grown_to(each(199, 200, 410, 1200, 2000), [])
  for posture in [warmth.Posture.resting, :crawling] {
    for _ in 0..300 {
      _ = hatchling.advance(Controls { posture })
      _ = grown.advance(Controls { posture })
    }

    expect grown.summer.caterpillar == hatchling.summer.caterpillar
  }
}

// Curls up for a day, and returns whether that could be taken back.
fn Life.try_take_back(edit self) -> Bool {
  for _ in 0..60 { _ = @advance(Controls { posture: :curled }) }
  @take_back()
}

test "each thaw gives one take-back, whether or not the last was used" {
  var life = Life(bare_plain())
  for summer in 1..=7 {
    expect not life.take_back()
    if summer is not 1 | 4 { expect life.try_take_back() and not life.try_take_back() }
    life.finish_summer(Controls { posture: :curled })
    life.overwinter()
  }

  expect life.is_moth() and not life.try_take_back()
}

test "a summer that's taken back to its first moment is still under way" {
  var life = Life(bare_plain())
  expect life.is_at_thaw() and life.try_take_back() and not life.is_at_thaw()
}

// The model keeps the controls of every tick, and takes a roll back by forgetting the last of them.
test "a take-back leaves it as if it had never curled up" (moves: List<Move>, turn: i8) {
  set_time_limit(120s)
  tundra = with_leaves(island(place => 900.0 - 0.2 * place.x, _ => 0.0), [30.0, 90.0, 200.0])
  var life = Life(tundra), history = List<Controls>()
  for move in moves {
    for _ in 0..min(Int(move.ticks), frost_tick - history.size) {
      _ = life.advance(move.controls())
      history.push(move.controls())
    }
  }

  (eaten, growth) = (copy life.summer.eaten, life.total_growth())
  last_curled = history.find_last_where(it => it.posture == :curled)
  is_offered = last_curled is some(at) and history.size - (at + 1) < 180 and history.size < 4200
  expect life.take_back() == is_offered
  expect life.summer.eaten == eaten and life.total_growth() == growth
  if is_offered {
    while history.last()?.posture != some(:curled) { _ = history.pop() }
    while history.last()?.posture == some(:curled) { _ = history.pop() }
  }

  var model = Life(tundra)
  for controls in history { _ = model.advance(controls) }
  onward = Move { ticks: 0, turn, posture: :crawling }.controls()
  for _ in 0..60 { _ = (life.advance(onward), model.advance(onward)) }
  expect life.summer.tick == model.summer.tick and life.summer.trail() == model.summer.trail()
  expect life.summer.caterpillar == model.summer.caterpillar
}
