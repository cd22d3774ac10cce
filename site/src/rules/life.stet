// A whole life: seven summers, each of which begins where the last one ended.
import json { Json }
import ./calendar { Day, Depth, first_tick_of, thaw_day, tick_seconds }
import ./caterpillar { Controls }
import ./field { is_on_map }
import ./growth { Taste, moults_after }
import ./summer { Summer }
import ./tundra { Spot, Tundra }
import ./vector { Vector }
import ./warmth { crawl_speed }

pub const summer_count = 7

const growth_per_old_leaf = 2

// What's remembered of a summer that's over. Its start isn't kept, since that's the end of the one
// before.
pub data Season {
  end: Spot,
  leaves: Size,
  trail: List<Vector>,
  // A summer that was saved before leaves gave growth has neither of these.
  counted_growth: Size? = none,
  eaten: List<Int> = [],
}

pub Season is Json { counted_growth as "growth" }

pub fn Season.growth(self) -> Int {
  claim result == (@counted_growth else (2 * @leaves))

  @counted_growth else (growth_per_old_leaf * @leaves)
}

pub fn Season.is_possible_on(self, tundra: Tundra) -> Bool {
  tundra.land.is_dry(@end.place)
    and @leaves <= tundra.leaves.size
    and @leaves <= @growth() <= Taste.young.growth * @leaves
    and @eaten.all(id => 0 <= id < tundra.leaves.size)
    and @trail.all(is_on_map)
}

pub type Seasons = List<Season> where it.size <= summer_count

// Between summers, `summer` is the one that's about to begin. After the seventh it's the moth's,
// and its clock never runs.
pub type Life {
  pub readonly tundra: Frozen<Tundra>,
  pub readonly seasons: Seasons,
  pub readonly summer: Summer,
}
  claim @summer.thaw == thaw_day(@tundra.land.snow_depth(waking_spot(@tundra, @seasons).place))
  claim @summer.tick >= first_tick_of(@summer.thaw)
  claim if @summer.tick == first_tick_of(@summer.thaw) {
    identical(@summer.caterpillar.spot(), waking_spot(@tundra, @seasons))
      and (@summer.has_taken_back or @summer.leaf_count() == 0)
  }
  claim every id in @summer.eaten { 0 <= id < @tundra.leaves.size }
  claim if @seasons.size == summer_count { @summer.tick == first_tick_of(@summer.thaw) }
  claim identical(@summer.footprints[0], waking_spot(@tundra, @seasons).place)
  // No take-back reaches behind the thaw, or moves the start of the trail.
  claim if @summer.latest_roll is some(start) {
    start.tick >= first_tick_of(@summer.thaw)
      and identical(start.footprints[0], waking_spot(@tundra, @seasons).place)
      and if start.tick == first_tick_of(@summer.thaw) {
        identical(start.caterpillar.spot(), waking_spot(@tundra, @seasons))
      }
  }
  // It has the moults that its earlier summers earned, so this one's growth brings none yet.
  claim @summer.moults == min(growth_of(@seasons) / 200, 6)
  // A leaf is bitter just when it was eaten in the summer before.
  claim every id in @summer.bitter { @seasons.last() is some(last) and last.eaten.has(id) }
  claim if @seasons.last() is some(last) {
    every id in last.eaten { @summer.bitter.has(id) }
  }

// Where the summer after these begins.
fn waking_spot(tundra: Tundra, seasons: [Season]) -> Spot {
  seasons.last()?.end else tundra.hatching
}

fn summer_after(tundra: Tundra, seasons: [Season]) -> Summer {
  last = seasons.last() else return Summer(tundra, tundra.hatching)
  Summer(tundra, last.end, moults: moults_after(growth_of(seasons)), bitter: last.eaten)
}

// A life at the thaw that follows these summers.
pub fn Life.new(take tundra: Tundra, take seasons: Seasons = []) -> Life {
  spec start = old (seasons.last()?.end else tundra.hatching)
  claim identical(result.summer.caterpillar.place, start.place)
  claim result.summer.day() == thaw_day((old tundra).land.snow_depth(start.place))
  claim identical(result.seasons, old seasons) and identical(result.tundra.value, old tundra)
  claim identical(result.summer.footprints, [start.place]) and result.summer.eaten.is_empty()
  claim not result.summer.has_taken_back and result.summer.latest_roll is none
  claim if result.seasons.is_empty() {
    result.total_growth() == 0 and result.summer.moults == 0 and result.summer.bitter.is_empty()
  }

  summer = summer_after(tundra, seasons)
  Life { tundra: Frozen.of(tundra), seasons, summer }
}

pub fn Life.is_last_summer(self) -> Bool { @seasons.size == summer_count - 1 }
pub fn Life.is_moth(self) -> Bool { @seasons.size == summer_count }

// A take-back can return to the thaw's moment, but that summer is still under way.
pub fn Life.is_at_thaw(self) -> Bool {
  @summer.tick == first_tick_of(@summer.thaw) and not @summer.has_taken_back
}

pub fn Life.total_leaves(self) -> Int {
  @seasons.sum(season => Int(season.leaves)) + @summer.leaf_count()
}

pub fn Life.total_growth(self) -> Int { growth_of(@seasons) + @summer.growth }

fn growth_of(seasons: [Season]) -> Int { seasons.sum(season => season.growth()) }

// The moults of the latest winter.
pub fn Life.new_moults(self) -> Int {
  if @seasons.is_empty() { return 0 }
  @summer.moults - moults_after(growth_of(@seasons[..@seasons.size - 1]))
}

// Runs one tick, and returns the leaf that was eaten in it.
pub fn Life.advance(edit self, controls: Controls) -> Int? {
  claim @total_leaves() == old @total_leaves() + (if result is none { 0 } else { 1 })
  claim @total_growth() - old @total_growth() == @summer.growth - old @summer.growth
  claim every id in old @summer.eaten { @summer.eaten.has(id) and result != some(id) }
  claim identical(@seasons, old @seasons) and identical(@tundra, old @tundra)

  // All that happens is one `Summer.advance`, so its claims hold here too.
  claim if old @is_moth() {
    identical(self, old self)
  } else {
    identical((@summer, result), (old @summer).advanced(controls, @tundra))
  }

  // From the thaw to the frost, each tick is one step, whose length follows the body's warmth.
  spec is_awake = old (@seasons.size < 7 and @summer.tick < 70 * 60)
  spec before = old @summer.caterpillar
  spec step = F64(crawl_speed(before.warmth)) / 1000.0 * tick_seconds
  claim @summer.tick == old @summer.tick + (if is_awake { 1 } else { 0 })
  claim if is_awake {
    identical(@summer.caterpillar, before.advanced(controls, @tundra, old @summer.tick))
  }

  claim if is_awake and controls.posture == :crawling {
    identical(
      @summer.caterpillar.place,
      @tundra.settle(
        before.place,
        before.place + Vector.toward(@summer.caterpillar.heading) * step,
      ),
    )
  }

  claim if not is_awake or controls.posture == :resting {
    identical(@summer.caterpillar.place, before.place)
  }

  claim if @tundra.land.is_dry(before.place) { @tundra.land.is_dry(@summer.caterpillar.place) }

  if @is_moth() { return none }
  @summer.advance(controls, @tundra)
}

// Returns whether a roll was taken back.
pub fn Life.take_back(edit self) -> Bool {
  claim result == old @summer.can_take_back()
  claim if not result { identical(self, old self) }
  claim identical(@seasons, old @seasons) and identical(@tundra, old @tundra)

  // No leaf comes back to be counted again, and no growth is lost.
  claim identical(@summer.eaten, old @summer.eaten)
  claim @total_leaves() == old @total_leaves() and @total_growth() == old @total_growth()

  @summer.take_back()
}

// Sleeps through to the next thaw, if the frost has come.
pub fn Life.overwinter(edit self) {
  spec is_due = old (@summer.tick == 70 * 60 and @seasons.size < 7)
  spec frozen_at = old @summer.caterpillar.place
  claim if not is_due { identical(self, old self) }
  claim if is_due {
    @seasons.size == old @seasons.size + 1
      and identical(@summer.caterpillar.place, frozen_at)
      and @summer.day() == thaw_day(@tundra.land.snow_depth(frozen_at))
      and @summer.eaten.is_empty()
  }

  // The earlier summers stay as they were, and this one joins them with the trail that it crawled.
  spec ended = old @summer
  spec end_spot = Spot { place: frozen_at, heading: ended.caterpillar.heading }
  claim identical(@tundra, old @tundra)
  claim if is_due {
    identical(@seasons[..@seasons.size - 1], old @seasons)
      and identical(@seasons[@seasons.size - 1].end, end_spot)
      and @seasons[@seasons.size - 1].leaves == ended.eaten.size
      and @seasons[@seasons.size - 1].growth() == ended.growth
      and identical(@seasons[@seasons.size - 1].trail, ended.footprints + [frozen_at])
  }

  // No moult is ever lost, and the winter's card is told of just those that are gained.
  claim @summer.moults >= ended.moults
  claim if is_due { @new_moults() == @summer.moults - ended.moults }

  // Just the leaves that were eaten grow back bitter.
  claim if is_due {
    every id: Int { @summer.bitter.has(id) == ended.eaten.has(id) }
  }

  // What's kept of its meals is nothing that would get a save refused.
  claim if is_due and @seasons.last() is some(kept) {
    kept.leaves <= kept.growth() <= 5 * kept.leaves
      and every id in kept.eaten { 0 <= id < @tundra.leaves.size }
  }

  // The forecast that was showing comes true.
  claim if is_due { @summer.thaw == thaw_day(old @snow_here()) }

  // The next summer has its one take-back, and no roll to use it on yet.
  claim if is_due { not @summer.has_taken_back and @summer.latest_roll is none }

  // The next summer's trail begins afresh.
  claim if is_due { identical(@summer.footprints, [frozen_at]) }

  // No winter loses a leaf or any growth, or counts it again, and it never wakes under snow.
  claim @total_leaves() == old @total_leaves() and @total_growth() == old @total_growth()
  claim if is_due {
    not @tundra.land.is_snowy(@summer.caterpillar.place, @summer.tick)
  }

  if not @summer.is_over() or @is_moth() { return }
  @seasons.push(Season {
    end: @summer.caterpillar.spot(),
    leaves: @summer.leaf_count(),
    trail: @summer.trail(),
    counted_growth: @summer.growth,
    eaten: @summer.eaten.keys(),
  })

  @summer = summer_after(@tundra, @seasons)
}

// However it's played, a summer can't count more leaves than the island has.
pub proof fn no_more_than_grew(life: Life) {
  claim life.summer.leaf_count() <= life.tundra.leaves.size

  pigeonhole_in_range(life.summer.eaten.items(), entry => entry.key, 0, life.tundra.leaves.size)
}

// The snow that it would lie under if it froze just where it is.
pub fn Life.snow_here(self) -> Depth { @tundra.land.snow_depth(@summer.caterpillar.place) }

// The day on which a summer that's over had begun, where the first one's index is 0.
pub fn Life.thaw_of(self, index: Size) -> Day {
  require index <= @seasons.size

  spec woke_at = if index == 0 { @tundra.hatching.place } else { @seasons[index - 1].end.place }
  claim result == thaw_day(@tundra.land.snow_depth(woke_at))

  thaw_day(@tundra.land.snow_depth(waking_spot(@tundra, @seasons[..index]).place))
}
