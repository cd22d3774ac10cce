// The most useful thing to tell the player just now.
import ./calendar { days_until_frost, drift_depth }
import ./life { Life }
import ./sun
import ./vector { Vector }

// The frost is announced this many days ahead.
pub const warning_days = 14

const chilly = 13_000
const toasty = 26_000

pub table Advice | words: Str {
  leave_drift    | "Frost is coming, and snow drifts deep here. Climb to bare, high ground."
  stay_here      | "Frost is coming. The snow stays thin here, so you'd thaw early."
  last_meal      | "Your last frost is coming. Eat all that you can!"
  leave_snow     | "The snow is chilling you. Find bare ground."
  leave_shade    | "You're in shade. Find some sunlight."
  turn_broadside | "Turn side-on to the sun, along the dotted line."
  lie_still      | "You're cold and slow. Stop to bask in the sun."
  keep_basking   | "Basking. Lie still and soak it up."
  go_eat         | "Warm and quick! Crawl to the willow leaves."
  roll           | "It's downhill from here. Curl up to roll."
}

pub fn for_life(life: Life) -> Advice? {
  if days_until_frost(life.summer.day()) > warning_days { return for_body(life) }
  if life.is_last_summer() { return :last_meal }
  if life.snow_here() >= drift_depth { :leave_drift } else { :stay_here }
}

fn for_body(life: Life) -> Advice? {
  (body, tick, land) = (life.summer.caterpillar, life.summer.tick, life.tundra.land)
  is_resting = body.posture == :resting
  if body.posture == :curled { return none }
  if not is_resting and land.heights.slope(body.place).dot(Vector.toward(body.heading)) < -0.15 {
    return :roll
  }

  if land.is_snowy(body.place, tick) { return :leave_snow }
  if body.warmth >= toasty and is_resting { return :go_eat }
  if body.warmth >= chilly and not is_resting { return none }
  if sun.light(life.tundra, body.place, tick) < 0.85 { return :leave_shade }
  if not is_resting { return :lie_still }
  if body.broadside(tick) < 0.8 { :turn_broadside } else { :keep_basking }
}
