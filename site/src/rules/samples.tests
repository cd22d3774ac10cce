// Simple islands, on which a test can work out the answer by hand.
import ./field { Field }
import ./land { Land }
import ./tundra { Spot, Tundra }
import ./vector { Vector }
import ./willow { Leaf }

pub const middle = Vector { x: 2000.0, y: 1500.0 }

// The sun is due east at this tick, and due south at the other.
pub const sun_in_east = 570
pub const sun_in_south = 1320

pub fn island(height: fn(Vector) -> F64, snow: fn(Vector) -> F64) -> Tundra {
  Tundra {
    seed: 0,
    land: Land { heights: Field(height), snow: Field(snow) },
    willows: [],
    leaves: [],
    boulders: [],
    hatching: Spot { place: middle, heading: 0.0 },
  }
}

pub fn bare_plain() -> Tundra { island(_ => 50.0, _ => 0.0) }

// Puts leaves at these distances east of the middle.
pub fn with_leaves(take tundra: Tundra, distances: [F64]) -> Tundra {
  tundra.leaves = distances.map(x => Leaf { place: middle + Vector { x }, angle: 0.0 })
  tundra
}
