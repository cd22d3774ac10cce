import ./samples { bare_plain, island, middle, with_leaves }

const crawl = Controls { posture: :crawling }

// Returns the leaves in the order that they were eaten.
fn Summer.play(edit self, ticks: Int, controls: Controls, tundra: Tundra) -> List<Int> {
  var bites = List<Int>()
  for _ in 0..ticks {
    if @advance(controls, tundra) is some(id) { bites.push(id) }
  }

  bites
}

test "it eats the leaves on its way, and leaves the one behind it" {
  tundra = with_leaves(bare_plain(), [120.0, -60.0, 60.0])
  var summer = Summer(tundra, tundra.hatching)
  expect summer.play(600, crawl, tundra) == [2, 0]
  expect summer.leaf_count() == 2
}

test "lying on two leaves all summer counts each of them once" {
  tundra = with_leaves(bare_plain(), [5.0, 5.0])
  var summer = Summer(tundra, tundra.hatching)
  expect summer.play(5000, Controls {}, tundra) == [0, 1]
  expect summer.leaf_count() == 2 and summer.is_over()
}

test "a leaf under snow can't be eaten until the day that it melts out" {
  tundra =
    with_leaves(island(_ => 50.0, place => if place.x > 2000.0 { 40.0 } else { 0.0 }), [20.0])
  var summer = Summer(tundra, tundra.hatching)
  expect summer.play(599, Controls {}, tundra) == []
  expect summer.play(1, Controls {}, tundra) == [0]
  expect calendar.date(summer.day()) == "June 11"
}

test "a curled caterpillar doesn't eat" {
  tundra = with_leaves(bare_plain(), [5.0])
  var summer = Summer(tundra, tundra.hatching)
  expect summer.play(60, Controls { posture: :curled }, tundra) == []
}

test "the trail runs from where it woke to where it is, without gaps" {
  tundra = bare_plain()
  var summer = Summer(tundra, tundra.hatching)
  _ = summer.play(900, crawl, tundra)
  trail = summer.trail()
  expect trail.size > 20 and trail[0] == middle and trail.last() == summer.caterpillar.place
  for i in 1..trail.size { expect 0.0 <= trail[i].x - trail[i - 1].x < 26.0 }
}

test "a leaf gives by the date that shows once it's counted, even in the step that turns it" {
  (tick, date, gift) = each(
    (1799, "June 30", 5),
    (1800, "July 1", 2),
    (2999, "July 20", 2),
    (3000, "July 21", 1),
    (4200, "August 10", 1),
  )
  tundra = with_leaves(bare_plain(), [5.0])
  var summer = Summer(tundra, tundra.hatching)
  _ = summer.play(tick - 1, Controls { posture: :curled }, tundra)
  expect summer.play(1, Controls {}, tundra) == [0]
  expect calendar.date(summer.day()) == date and summer.growth == gift
}

test "a bitter leaf gives 1 on any date, and is counted like any other" {
  (tick, date) = each((1, "June 1"), (35 * 60, "July 6"), (69 * 60, "August 9"))
  tundra = with_leaves(bare_plain(), [5.0])
  var summer = Summer(tundra, tundra.hatching, bitter: [0])
  _ = summer.play(tick - 1, Controls { posture: :curled }, tundra)
  expect summer.play(1, Controls {}, tundra) == [0]
  expect calendar.date(summer.day()) == date and summer.growth == 1 and summer.leaf_count() == 1
}

const curl = Controls { posture: :curled }

// It falls away to the east.
fn hillside() -> Tundra { island(place => 900.0 - 0.2 * place.x, _ => 0.0) }

test "a take-back returns to the moment before it curled up, and leaves no trail of the roll" {
  tundra = hillside()
  var summer = Summer(tundra, tundra.hatching)
  _ = summer.play(each(0, 200), crawl, tundra)
  before = copy summer
  expect not summer.take_back()
  _ = summer.play(120, curl, tundra)
  _ = summer.play(each(0, 179), crawl, tundra)
  expect summer.trail().size > before.trail().size + 5
  expect summer.take_back()
  expect summer.tick == before.tick and summer.caterpillar == before.caterpillar
  expect summer.trail() == before.trail()
}

test "the offer stands while it's curled up, even on the flat, and for three days afterward" {
  tundra = bare_plain()
  var summer = Summer(tundra, tundra.hatching)
  for (ticks, controls) in [(1, curl), (600, curl), (179, crawl)] {
    _ = summer.play(ticks, controls, tundra)
    expect summer.can_take_back()
  }

  _ = summer.play(1, crawl, tundra)
  expired = copy summer
  expect not summer.take_back() and summer == expired
}

test "the frost ends the offer" {
  tundra = bare_plain()
  var summer = Summer(tundra, tundra.hatching)
  _ = summer.play(frost_tick - 1, curl, tundra)
  expect summer.can_take_back()
  _ = summer.play(1, each(curl, crawl), tundra)
  expect not summer.take_back() and summer.is_over()
}

test "only the latest roll is taken back, and only once" {
  tundra = hillside()
  var summer = Summer(tundra, tundra.hatching)
  _ = summer.play(60, curl, tundra)
  _ = summer.play(1, Controls {}, tundra)
  between = copy summer.caterpillar
  _ = summer.play(60, curl, tundra)
  expect summer.take_back() and summer.tick == 61 and summer.caterpillar == between
  expect not summer.take_back()
  _ = summer.play(60, curl, tundra)
  expect not summer.take_back() and summer.tick == 121
}

test "a leaf that's eaten after a roll stays gone when that's taken back, and counts once" {
  tundra = with_leaves(bare_plain(), [5.0])
  var summer = Summer(tundra, tundra.hatching)
  _ = summer.play(30 * 60, curl, tundra)
  expect summer.play(1, Controls {}, tundra) == [0] and summer.growth == 2
  expect summer.take_back() and calendar.date(summer.day()) == "June 1"
  expect summer.play(60, Controls {}, tundra) == []
  expect summer.leaf_count() == 1 and summer.growth == 2
}
