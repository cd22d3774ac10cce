// The dates of a summer, and how the winter's snow decides when one begins.

pub const ticks_per_second = 60
pub const tick_seconds = 1.0 / 60.0
pub const ticks_per_day = 60
pub const july_1 = 30
pub const frost_day = 70
pub const frost_tick = frost_day * ticks_per_day
pub const deepest_snow = 140

// Snow that's this many centimeters deep, or more, is called a drift.
pub const drift_depth = 20

const melt_per_day = 4

// Days since June 1. The frost comes on August 10.
pub type Day = Int where 0 <= it <= frost_day

// Steps of the game since June 1.
pub type Tick = Int where 0 <= it <= frost_tick

// Centimeters of snow at the end of winter.
pub type Depth = Int where 0 <= it <= deepest_snow

pub fn day_of(tick: Tick) -> Day { tick / ticks_per_day }

pub fn first_tick_of(day: Day) -> Tick { day * ticks_per_day }

// How many centimeters have melted, everywhere, by this time.
pub fn melted_by(tick: Tick) -> Int { tick * melt_per_day / ticks_per_day }

// These two are for pictures, which change smoothly.
pub fn days(tick: Tick) -> F64 { F64(tick) / F64(ticks_per_day) }
pub fn melted_exactly(tick: Tick) -> F64 { days(tick) * F64(melt_per_day) }

pub fn is_still_snowy(depth: Depth, tick: Tick) -> Bool { depth > melted_by(tick) }

// The first day that begins with this much snow gone.
pub fn thaw_day(depth: Depth) -> Day {
  claim not is_still_snowy(depth, first_tick_of(result))
  claim every day: Day {
    if day < result { is_still_snowy(depth, first_tick_of(day)) }
  }

  claim depth <= 4 * result < depth + 4

  // Even the deepest drift leaves half a summer.
  claim frost_day - result >= 35

  (depth + melt_per_day - 1) / melt_per_day
}

pub proof fn deeper_snow_thaws_later(shallow: Depth, deep: Depth) {
  claim if shallow <= deep { thaw_day(shallow) <= thaw_day(deep) }
  claim if shallow + 4 <= deep { thaw_day(shallow) < thaw_day(deep) }
}

pub fn days_until_frost(day: Day) -> Int { frost_day - day }

// How many days of June a summer has, if it begins on this day.
pub fn days_of_june(thaw: Day) -> Int { max(july_1 - thaw, 0) }

pub fn date(day: Day) -> Text {
  match day {
    0..=29 => "June {day + 1}"
    30..=60 => "July {day - 29}"
    else => "August {day - 60}"
  }
}
