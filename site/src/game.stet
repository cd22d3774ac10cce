// The state of the game, and what moves it from one phase to the next.
import widgets/dialog
import ./checkpoint
import ./chimes
import ./input
import ./rules/calendar
import ./rules/caterpillar { Controls }
import ./rules/flight { Flight }
import ./rules/life { Life }
import ./rules/summer { Bite }
import ./rules/ticker { Ticker }
import ./rules/tundra { Tundra }
import ./rules/vector { Vector }

const freezing_seconds = 3.0
const countdown_days = 5

pub type Phase = title | playing | paused | freezing | winter | flight | ending

pub var life = checkpoint.load()
pub live seed = @life.tundra.seed
pub var phase = Phase.title
pub var phase_seconds = 0.0

// Every tab plays the life that's saved, so none can save over winters that it hasn't seen. The
// save is only ahead while the frost takes hold.
tested claim if @phase != :freezing { not checkpoint.holds_another(@life) }

// Wherever a life came from, the caterpillar is never in the water.
tested claim @life.tundra.land.is_dry(@place)

// The bites of the last few seconds.
pub var bites = List<Bite>()

var ticker = Ticker()

// Where the caterpillar was a tick ago.
var last_place: Vector? = none

// This is true from a take-back until the next frame.
pub var has_just_taken_back = false

// A screen's frames don't line up with the ticks, so the picture goes smoothly between two of them.
pub live drawn_place = (@last_place else @place).blend(@place, @ticker.share())
live place = @life.summer.caterpillar.place

// It's drawn within a tick of where it is, and even a ball doesn't roll this far in one.
tested claim if @phase == :playing { @drawn_place.distance_to(@place) < 50.0 }

pub live moth_flight = Flight(if @life.is_moth() { @life.seasons[..] } else { [] })

// From 0 to 1, as the frost takes hold at the end of a summer.
pub live frost = if @phase == :freezing { min(@phase_seconds / freezing_seconds, 1.0) } else { 0.0 }

// Each screen starts with nothing held. A pause is part of its summer, so it doesn't come by this.
fn enter(phase: Phase) {
  input.start_screen()
  @phase = phase
  @phase_seconds = 0.0
}

// After a jump to another time and place, the picture mustn't show the old bites, or slide the
// caterpillar over from where it was.
fn forget_last_moments() {
  @bites.clear()
  @last_place = none
  @has_just_taken_back = false
}

pub fn begin() {
  if @life.seasons.is_empty() { wake() } else { enter(:winter) }
}

pub fn wake() {
  forget_last_moments()
  chimes.thaw()
  enter(:playing)
}

pub fn take_wing() {
  chimes.flight()
  enter(:flight)
}

pub fn land() { enter(:ending) }

// A pause changes nothing about the summer, or about what the player is holding down.
pub fn pause() {
  claim @phase == (if old @phase == :playing { :paused } else { old @phase })
  claim identical((@life, @ticker, input.held), old (@life, @ticker, input.held))

  if @phase == :playing { @phase = :paused }
}

pub fn resume() {
  claim @phase == (if old @phase == :paused { :playing } else { old @phase })
  claim identical((@life, @ticker, input.held), old (@life, @ticker, input.held))

  if @phase == :paused { @phase = :playing }
}

// A summer is too short to spend in another window, where nothing is heard being let go.
pub fn leave_window() {
  input.let_go_of_everything()
  pause()
}

pub fn take_back() {
  if @phase != :playing or not @life.take_back() { return }
  input.let_go_of_curl()
  forget_last_moments()
  @has_just_taken_back = true
}

pub action ask_to_start_over() {
  skip if running

  detail = "This caterpillar and its trails will be lost."
  if await dialog.confirm(
    "Start over?",
    detail: detail,
    accept: "Hatch again",
    is_destructive: true,
  ) {
    hatch_again()
  }
}

pub fn hatch_again() { start_life(@seed) }
pub fn hatch_on_new_island() { start_life(u32(Random.below(1_000_000))) }

fn start_life(seed: u32) {
  @life = Life(Tundra(seed))
  checkpoint.save(@life)
  wake()
}

// The browser keeps one life, so when another tab has saved, this one goes on from there.
task follow_checkpoint {
  run while checkpoint.outside_saves > 0
  restart on checkpoint.outside_saves

  ask_to_start_over.stop()
  @life = checkpoint.load()
  forget_last_moments()
  enter(:title)
}

// "Your best" is the most growth of any moth. This one counts even if the record has been erased.
pub fn best_growth() -> Int { max(checkpoint.best, @life.total_growth()) }

// A moth is recorded as soon as it's saved, since another life may replace it before it has flown.
fn record_if_moth(life: Life) {
  if life.is_moth() { checkpoint.record_moth(life.total_growth()) }
}

// A moth that was saved before there was growth set no record then, so it does as it's loaded.
task record_older_moth {
  run while @life.is_moth()
  restart on @life.total_growth()

  if @life.total_growth() > checkpoint.best { record_if_moth(@life) }
}

pub fn pass_time(seconds: F64, controls: Controls) {
  @phase_seconds += seconds
  @has_just_taken_back = false
  match @phase {
    :playing => play(u32((1e6 * seconds).round().to_int_clamped(0, 1_000_000)), controls)
    :freezing if @frost == 1.0 => begin_winter()
    :flight if @phase_seconds > @moth_flight.seconds() => land()
    else => {}
  }
}

fn play(microseconds: u32, controls: Controls) {
  day_before = @life.summer.day()
  for _ in 0..@ticker.pass(microseconds) {
    @last_place = @life.summer.caterpillar.place
    if @life.advance(controls) is some(id) { note_bite(id) }
  }

  day = @life.summer.day()
  if @life.summer.is_over() {
    freeze()
  } else if day != day_before and calendar.days_until_frost(day) <= countdown_days {
    chimes.countdown()
  }
}

// The checkpoint is saved at once, though the picture of this summer stays for a moment.
fn freeze() {
  proved require @life.summer.is_over()

  // Every frost hands over the life to be saved, with this summer after all the earlier ones.
  claim any checkpoint.save(saved) returned _ { is_next_winter(saved, old @life) }

  var next_year = copy @life
  next_year.overwinter()
  checkpoint.save(next_year)
  record_if_moth(next_year)
  chimes.frost()
  enter(:freezing)
}

spec fn is_next_winter(saved: Life, lived: Life) -> Bool {
  saved.seasons.size == min(lived.seasons.size + 1, 7)
    and identical(saved.seasons[..lived.seasons.size], lived.seasons)
}

fn begin_winter() {
  @life.overwinter()
  enter(:winter)
}

fn note_bite(leaf_id: Int) {
  tick = @life.summer.tick
  @bites.retain(bite => tick - bite.tick < 3 * calendar.ticks_per_second)
  chimes.bite(@bites.size)
  taste = @life.summer.taste_of(leaf_id)
  @bites.push(Bite { place: @life.tundra.leaves[leaf_id].place, tick, taste })
}
