// The state of the game, and what moves it from one phase to the next.
import ./paint/guide { Bite }
import ./rules/calendar { tick_seconds }
import ./rules/caterpillar { Controls }
import ./rules/life { Life }
import ./rules/tundra { Tundra }
import ./rules/vector { Vector }

const first_seed = 7
const freezing_seconds = 3.0

pub type Phase = title | playing | freezing | winter

pub var life = Life(Tundra(first_seed))
pub var phase = Phase.title
pub var phase_seconds = 0.0
pub var bites = List<Bite>()

// Time that has passed but is less than a tick, and where the caterpillar was a tick ago.
var spare_seconds = 0.0
var last_place: Vector? = none

// A screen's frames don't line up with the ticks, so the picture goes smoothly between two of them.
pub live drawn_place = (@last_place else @place).blend(@place, @spare_seconds / tick_seconds)
live place = @life.summer.caterpillar.place

// From 0 to 1, as the frost takes hold at the end of a summer.
pub live frost = if @phase == :freezing { min(@phase_seconds / freezing_seconds, 1.0) } else { 0.0 }

fn enter(phase: Phase) {
  @phase = phase
  @phase_seconds = 0.0
}

pub fn wake() {
  @bites.clear()
  enter(:playing)
}

pub fn pass_time(seconds: F64, controls: Controls) {
  @phase_seconds += seconds
  match @phase {
    :playing => play(seconds, controls)
    :freezing if @frost == 1.0 => begin_winter()
    else => {}
  }
}

fn play(seconds: F64, controls: Controls) {
  @spare_seconds += seconds
  while @spare_seconds >= tick_seconds {
    @spare_seconds -= tick_seconds
    @last_place = @life.summer.caterpillar.place
    if @life.advance(controls) is some(id) { note_bite(id) }
  }

  if @life.summer.is_over() { enter(:freezing) }
}

fn begin_winter() {
  @life.overwinter()
  enter(:winter)
}

fn note_bite(leaf_id: Int) {
  tick = @life.summer.tick
  @bites.retain(bite => bite.is_fresh(tick))
  @bites.push(Bite { place: @life.tundra.leaves[leaf_id].place, tick })
}
