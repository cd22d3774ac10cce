// The state of the game, and what moves it from one phase to the next.
import ./paint/guide { Bite }
import ./rules/calendar { tick_seconds }
import ./rules/caterpillar { Controls }
import ./rules/life { Life }
import ./rules/tundra { Tundra }
import ./rules/vector { Vector }

const first_seed = 7

pub type Phase = title | playing

pub var life = Life(Tundra(first_seed))
pub var phase = Phase.title
pub var bites = List<Bite>()

// Time that has passed but is less than a tick, and where the caterpillar was a tick ago.
var spare_seconds = 0.0
var last_place: Vector? = none

// A screen's frames don't line up with the ticks, so the picture goes smoothly between two of them.
pub live drawn_place = (@last_place else @place).blend(@place, @spare_seconds / tick_seconds)
live place = @life.summer.caterpillar.place

pub fn start() { @phase = :playing }

pub fn pass_time(seconds: F64, controls: Controls) {
  if @phase == :playing { play(seconds, controls) }
}

fn play(seconds: F64, controls: Controls) {
  @spare_seconds += seconds
  while @spare_seconds >= tick_seconds {
    @spare_seconds -= tick_seconds
    @last_place = @life.summer.caterpillar.place
    if @life.advance(controls) is some(id) { note_bite(id) }
  }
}

fn note_bite(leaf_id: Int) {
  tick = @life.summer.tick
  @bites.retain(bite => bite.is_fresh(tick))
  @bites.push(Bite { place: @life.tundra.leaves[leaf_id].place, tick })
}
