// What a leaf is worth, and the moults that growth brings.
import ./calendar { Day, july_1 }

const july_21 = 50
const growth_per_moult = 200
const most_moults = 6
const hatchling_reach = 25
const reach_per_moult = 3

pub type Moults = Int where 0 <= it <= most_moults

// A sweet leaf is young, then full-grown, and then fading. A bitter one never changes.
pub table Taste | growth: Int {
  young         | 5
  full_grown    | 2
  fading        | 1
  bitter        | 1
}

pub fn sweet_taste(day: Day) -> Taste {
  claim result != :bitter
  claim result.growth == (if day <= 29 { 5 } else if day <= 49 { 2 } else { 1 })

  if day < july_1 { :young } else if day < july_21 { :full_grown } else { :fading }
}

pub fn moults_after(growth: Int) -> Moults {
  require growth >= 0
  claim 200 * result <= growth and (result == 6 or growth < 200 * (result + 1))

  min(growth / growth_per_moult, most_moults)
}

// How much more growth the next moult needs, if one is left.
pub fn growth_to_next_moult(growth: Int) -> Int? {
  require growth >= 0
  claim match result {
    some(more) => 1 <= more <= 200 and (growth + more) % 200 == 0 and growth + more <= 1200
    none => growth >= 1200
  }

  moults = moults_after(growth)
  if moults == most_moults { none } else { growth_per_moult * (moults + 1) - growth }
}

// How far from its head a caterpillar can bite, in map units.
pub fn reach(moults: Moults) -> Int { hatchling_reach + reach_per_moult * moults }
