// What the browser remembers between visits.
import json { Json }
import storage
import ./rules/life { Life, Season, Seasons }
import ./rules/tundra { Spot, Tundra }

const first_seed = 7

// In radians. Turns add up, but a whole life of them comes to less than 20,000.
const largest_heading = 1e6

// The seed gives the island, and the last season says where the caterpillar lies frozen.
pub data Checkpoint { seed: u32 = first_seed, seasons: Seasons = [] }
pub Checkpoint is Json

fn Checkpoint.of(life: Life) -> Checkpoint {
  claim result.seed == life.tundra.seed and identical(result.seasons, life.seasons)

  Checkpoint { seed: life.tundra.seed, seasons: life.seasons }
}

fn Checkpoint.restore(self) -> Life {
  claim identical(result.tundra.value, Tundra(@seed)) and identical(result.seasons, @seasons)

  Life(Tundra(@seed), seasons: @seasons)
}

// Every save comes in by this, whether at a reload or from another tab.
pub fn read_checkpoint(text: Str) -> Checkpoint? {
  // Whatever the text, it gives a life that can be drawn, and that never froze in the water.
  claim if result is some(found) {
    every season in found.seasons {
      is_lived_on(season, Tundra(found.seed)) and season.end.heading.abs() <= 1e6
    }
  }

  // Nothing else is refused, and only a heading beyond that is changed, to face east.
  claim if json.try_decode<Checkpoint>(text) is some(written) {
    if every season in written.seasons { is_lived_on(season, Tundra(written.seed)) } {
      result is some(found)
        and found.seed == written.seed
        and found.seasons.size == written.seasons.size
        and every i, season in written.seasons {
          heading = if season.end.heading.abs() <= 1e6 { season.end.heading } else { 0.0 }
          identical(found.seasons[i], Season { ..season, end: Spot { ..season.end, heading } })
        }
    }
  }

  checkpoint = try json.try_decode<Checkpoint>(text)
  island = Tundra(checkpoint.seed)
  if not checkpoint.seasons.all(season => season.is_possible_on(island)) { return none }
  Checkpoint { seed: checkpoint.seed, seasons: checkpoint.seasons.map(with_drawable_heading) }
}

// A life can be played from any heading, so a bad one isn't worth losing it for.
fn with_drawable_heading(season: Season) -> Season {
  heading = if season.end.heading.abs() <= largest_heading { season.end.heading } else { 0.0 }
  Season { ..season, end: Spot { ..season.end, heading } }
}

spec fn is_lived_on(season: Season, island: Tundra) -> Bool {
  island.land.is_dry(season.end.place)
    and season.leaves <= island.leaves.size
    and season.leaves <= season.growth() <= 5 * season.leaves
    and season.eaten.all(id => 0 <= id and id < island.leaves.size)
    and every point in season.trail { 0.0 <= point.x <= 4200.0 and 0.0 <= point.y <= 3000.0 }
}

// A reload during any winter wakes the caterpillar just as if the page had stayed open.
pub proof fn reload_changes_nothing(life: Life) {
  require identical(life.tundra.value, Tundra(life.tundra.seed))
  require life.is_at_thaw()

  spec restored = Checkpoint.of(life).restore()
  claim identical(restored.tundra.value, life.tundra.value)
  claim identical(restored.summer.caterpillar.spot(), life.summer.caterpillar.spot())
  claim restored.summer.day() == life.summer.day()
  claim restored.total_leaves() == life.total_leaves()
  claim restored.total_growth() == life.total_growth()
  claim restored.summer.moults == life.summer.moults
  claim every id: Int { restored.summer.bitter.has(id) == life.summer.bitter.has(id) }
}

// How many times another tab has saved.
pub var outside_saves = 0

live saved = storage.slot(
  "checkpoint",
  Checkpoint {},
  from_text: read_checkpoint,
  on.outside_change: note_outside_change(),
)

live record = storage.slot("most growth", 0)

// The most growth that any moth has had.
pub live best = @record.value

pub fn load() -> Life { @saved.value.restore() }

// A save that's been erased or spoiled holds no life to take up.
fn note_outside_change() {
  if @saved.found is not none { @outside_saves += 1 }
}

// A tab that the browser put to sleep may not have heard of another's save.
task catch_up_when_shown {
  loop {
    await Window.wait_for(["visibilitychange"])
    @saved.read_again()
  }
}

// Whether the browser holds something other than this life, which saving it would wipe out.
pub fn holds_another(life: Life) -> Bool {
  not @saved.has_failed and @saved.found is some(found) and found != Checkpoint.of(life)
}

// A checkpoint holds nothing of a summer that's under way, so only a life at its thaw is saved.
pub fn save(life: Life) {
  proved require life.is_at_thaw()

  // After a failed save, a slot takes no other tab's value, and only `change` won't erase one.
  checkpoint = Checkpoint.of(life)
  @saved.change(it => it = copy checkpoint)
}

pub fn record_moth(growth: Int) { @record.change(it => it = max(it, growth)) }
