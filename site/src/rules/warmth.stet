// How a body warms and cools, and how fast it can crawl.

pub const hottest = 32_000

// Thousandths of a degree Celsius.
pub type Warmth = Int where 0 <= it <= hottest

pub type Percent = Int where 0 <= it <= 100

pub type Posture = resting | crawling | curled

// What a body feels. Its sunshine is 100 when it lies broadside to the sun with nothing in the way.
pub data Exposure { sunshine: Percent, posture: Posture, is_on_snow: Bool }

const slowest_crawl = 20_000
const speed_per_warmth = 5

// In thousandths of a map unit each second.
pub fn crawl_speed(warmth: Warmth) -> Int {
  // However cold it gets, the caterpillar is never stranded.
  claim result > 0

  slowest_crawl + speed_per_warmth * warmth
}

pub proof fn warmer_is_faster(cooler: Warmth, warmer: Warmth) {
  claim (cooler < warmer) == (crawl_speed(cooler) < crawl_speed(warmer))
}

// The crawling speed as a share of the fastest.
pub fn pace(warmth: Warmth) -> Percent { 100 * crawl_speed(warmth) / crawl_speed(hottest) }

pub fn degrees(warmth: Warmth) -> Int { (warmth + 500) / 1000 }

// The warmth that a body would reach if nothing changed. Moving stirs the air in its fur, so it
// has to lie still to get really warm.
fn settling_point(exposure: Exposure) -> Warmth {
  from_sun = exposure.sunshine * (if exposure.posture == :resting { 300 } else { 70 })
  if exposure.is_on_snow { from_sun / 2 } else { 2000 + from_sun }
}

// About how many ticks a body takes to lose most of its spare heat.
table cooling_ticks(posture: Posture, is_on_snow: Bool) -> Int {
  :curled | _     => 1800
  _       | true  => 300
  _       | false => 660
}

const warming_ticks = 70

pub fn after_tick(warmth: Warmth, exposure: Exposure) -> Warmth {
  gap = settling_point(exposure) - warmth
  if gap >= 0 { return warmth + gap.ceil_div(warming_ticks) }
  warmth - (-gap).ceil_div(cooling_ticks(exposure.posture, exposure.is_on_snow))
}

pub proof fn more_sun_never_chills(warmth: Warmth, exposure: Exposure, brighter: Percent) {
  require brighter >= exposure.sunshine
  claim after_tick(warmth, Exposure { ..exposure, sunshine: brighter })
    >= after_tick(warmth, exposure)
}
