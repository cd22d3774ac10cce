// What a leaf is worth.
import ./calendar { Day }

const july_1 = 30
const july_21 = 50

// A sweet leaf is young, then full-grown, and then fading. A bitter one never changes.
pub table Taste | growth: Int {
  young         | 5
  full_grown    | 2
  fading        | 1
  bitter        | 1
}

pub fn sweet_taste(day: Day) -> Taste {
  claim result != :bitter
  claim result.growth == (if day <= 29 { 5 } else if day <= 49 { 2 } else { 1 })

  if day < july_1 { :young } else if day < july_21 { :full_grown } else { :fading }
}
