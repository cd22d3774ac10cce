// One summer, from the thaw to the frost.
import ./calendar { Day, Tick, first_tick_of, frost_tick, thaw_day, ticks_per_day }
import ./caterpillar { Caterpillar, Controls }
import ./growth { Moults, Taste, reach, sweet_taste }
import ./tundra { Spot, Tundra }
import ./vector { Vector }
import ./willow { Leaf }

const trail_spacing = 22.0

// A roll can be taken back for this long after the caterpillar uncurls.
const offer_ticks = 3 * ticks_per_day

// Where and when a leaf was eaten, and how it tasted.
pub data Bite { place: Vector, tick: Tick, taste: Taste }

// The moment just before the caterpillar curled up.
pub data RollStart { tick: Tick, caterpillar: Caterpillar, footprints: List<Vector> }

pub type Summer {
  pub readonly thaw: Day,
  pub readonly tick: Tick,
  pub readonly caterpillar: Caterpillar,
  pub readonly moults: Moults,
  // These leaves were eaten in the summer before.
  pub readonly bitter: Set<Int>,
  pub readonly eaten: Set<Int> = Set(),
  pub readonly growth: Size = 0,
  pub readonly footprints: List<Vector>,
  pub readonly latest_roll: RollStart? = none,
  // The last time that the caterpillar was a ball, if there's been a roll.
  pub readonly last_curled: Tick = 0,
  pub readonly has_taken_back: Bool = false,
}
  claim not @footprints.is_empty()
  claim @eaten.size <= @growth <= 5 * @eaten.size
  claim if @caterpillar.posture == :curled { @latest_roll is not none and @last_curled == @tick }
  claim if @latest_roll is some(start) {
    start.tick < @last_curled <= @tick
      and start.caterpillar.posture != :curled
      and not start.footprints.is_empty()
  }

pub fn Summer.new(tundra: Tundra, start: Spot, moults: Moults = 0, bitter: [Int] = []) -> Summer {
  thaw = thaw_day(tundra.land.snow_depth(start.place))
  Summer {
    thaw,
    tick: first_tick_of(thaw),
    caterpillar: Caterpillar(start),
    moults,
    bitter: Set.of(bitter),
    footprints: [start.place],
  }
}

pub fn Summer.day(self) -> Day { calendar.day_of(@tick) }
pub fn Summer.is_over(self) -> Bool { @tick == frost_tick }
pub fn Summer.leaf_count(self) -> Size { @eaten.size }

// How a leaf tastes today.
pub fn Summer.taste_of(self, leaf: Int) -> Taste {
  claim (result == :bitter) == @bitter.has(leaf)

  if @bitter.has(leaf) { :bitter } else { sweet_taste(@day()) }
}

// The way that the caterpillar has come, from where it woke to where it is.
pub fn Summer.trail(self) -> List<Vector> { @footprints + [@caterpillar.place] }

// Runs one tick, and returns the leaf that was eaten in it.
pub fn Summer.advance(edit self, controls: Controls, tundra: Tundra) -> Int? {
  claim if old @is_over() { identical(self, old self) } else { @tick == old @tick + 1 }
  claim @thaw == old @thaw and @moults == old @moults and identical(@bitter, old @bitter)

  // The caterpillar takes just one step, and nothing else moves it or warms it.
  claim if not old @is_over() {
    identical(@caterpillar, (old @caterpillar).advanced(controls, tundra, old @tick))
  }

  // A roll begins just when it curls up, and no tick gives back a take-back that's been used.
  spec is_ball = not old @is_over() and controls.posture == :curled
  claim if is_ball and old @caterpillar.posture != :curled {
    @latest_roll is some(start)
      and start.tick == old @tick
      and identical(start.caterpillar, old @caterpillar)
      and identical(start.footprints, old @footprints)
  } else {
    identical(@latest_roll, old @latest_roll)
  }

  claim @last_curled == (if is_ball { @tick } else { old @last_curled })
  claim @has_taken_back == old @has_taken_back

  // No footprint is lost, and one is left at its head whenever that's 22 units from the last.
  spec last_print = old @footprints[@footprints.size - 1]
  claim if old @is_over() or last_print.distance_to(@caterpillar.place) < 22.0 {
    identical(@footprints, old @footprints)
  } else {
    head = @caterpillar.place
    identical(@footprints, old @footprints + [Vector { x: head.x.round(), y: head.y.round() }])
  }

  // The count goes up by one for a leaf that was still there, and at no other time.
  claim match result {
    some(id) => not (old @eaten).has(id) and @leaf_count() == old @leaf_count() + 1
    none => @leaf_count() == old @leaf_count()
  }

  // Only that leaf adds to the growth, by the date that the calendar shows once the tick is over.
  spec day = (old @tick + 1) / 60
  spec sweet_gift = if day < 30 { 5 } else if day < 50 { 2 } else { 1 }
  claim match result {
    some(id) => @growth == old @growth + (if @bitter.has(id) { 1 } else { sweet_gift })
    none => @growth == old @growth
  }

  // What the page shows of a bite is what it gave.
  claim if result is some(id) { @growth == old @growth + @taste_of(id).growth }

  // That leaf goes, no other does, and none comes back.
  claim every id: Int {
    @eaten.has(id) == ((old @eaten).has(id) or result == some(id))
  }

  // It eats a leaf whenever it can reach one, and never one that it can't.
  claim if result is some(id) {
    0 <= id < tundra.leaves.size
      and can_bite(@caterpillar, @moults, tundra.leaves[id], tundra, @tick)
  }

  claim if result is none and not old @is_over() {
    every id, leaf in tundra.leaves {
      @eaten.has(id) or not can_bite(@caterpillar, @moults, leaf, tundra, @tick)
    }
  }

  if @is_over() { return none }
  if controls.posture == :curled and @caterpillar.posture != :curled {
    @latest_roll = RollStart { tick: @tick, caterpillar: @caterpillar, footprints: @footprints }
  }

  @caterpillar.advance(controls, tundra, @tick)
  @tick += 1
  if controls.posture == :curled { @last_curled = @tick }
  @leave_footprint()
  id = try @leaf_to_eat(tundra)
  gift = @taste_of(id).growth
  @eaten.add(id)
  @growth += gift
  id
}

// The summer after one `advance`, and the leaf that was eaten, for claims to speak of.
pub fn Summer.advanced(self, controls: Controls, tundra: Tundra) -> (Summer, Int?) {
  var next = copy self
  leaf = next.advance(controls, tundra)
  (next, leaf)
}

pub fn Summer.can_take_back(self) -> Bool {
  spec has_just_uncurled = @latest_roll is not none and @tick - @last_curled < 3 * 60
  spec is_fresh = @caterpillar.posture == :curled or has_just_uncurled
  claim result == (is_fresh and not @has_taken_back and @tick < 70 * 60)

  @latest_roll is not none
    and @tick < @last_curled + offer_ticks
    and not @has_taken_back
    and not @is_over()
}

// Returns to the moment before the latest roll, if that's on offer. A leaf that has been eaten
// since then stays eaten, as it must for the whole summer.
pub fn Summer.take_back(edit self) -> Bool {
  claim result == old @can_take_back()
  claim if not result { identical(self, old self) }
  claim if result {
    old @latest_roll is some(start)
      and @tick == start.tick
      and identical(@caterpillar, start.caterpillar)
      and identical(@footprints, start.footprints)
  }

  claim if result {
    @has_taken_back and @tick < old @tick and @caterpillar.posture != :curled
  }

  claim identical(@eaten, old @eaten) and @growth == old @growth
  claim @thaw == old @thaw and @moults == old @moults and identical(@bitter, old @bitter)

  if not @can_take_back() { return false }
  start = @latest_roll.take() else panic("only a roll is offered")
  @tick = start.tick
  @caterpillar = start.caterpillar
  @footprints = start.footprints
  @has_taken_back = true
  true
}

fn Summer.leaf_to_eat(self, tundra: Tundra) -> Int? {
  for id, leaf in tundra.leaves {
    if can_bite(@caterpillar, @moults, leaf, tundra, @tick) and not @eaten.has(id) { return id }
  }

  none
}

fn can_bite(eater: Caterpillar, moults: Moults, leaf: Leaf, tundra: Tundra, tick: Tick) -> Bool {
  // The leaf is within 25 units and 3 for each moult, and has melted out at 4 cm a day, and the
  // eater isn't a ball.
  spec is_near = eater.place.distance_to(leaf.place) < F64(25 + 3 * moults)
  spec has_melted_out = 60 * tundra.land.snow_depth(leaf.place) <= 4 * tick
  claim result == (is_near and has_melted_out and eater.posture is :resting | :crawling)

  eater.place.distance_to(leaf.place) < F64(reach(moults))
    and eater.posture != :curled
    and not tundra.land.is_snowy(leaf.place, tick)
}

// Footprints are rounded, so that a saved trail is short.
fn Summer.leave_footprint(edit self) {
  place = @caterpillar.place
  if @footprints.last() is some(last) and last.distance_to(place) < trail_spacing { return }
  @footprints.push(Vector { x: place.x.round(), y: place.y.round() })
}
