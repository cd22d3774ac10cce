// The shape of the island, and the snow that each winter leaves on it.
import extra/perlin
import ./calendar { Depth, Tick }
import ./field { Field, map_size }
import ./vector { Vector, ease }

// The wind blows from the northwest all winter.
const wind = Vector { x: 0.8, y: 0.6 }

// Heights are in map units above the water, and snow is in centimeters.
pub data Land { heights: Field, snow: Field }

pub fn Land.new(seed: u32) -> Land {
  noise = perlin.Noise { grid_spacing: 1250.0, seed, octaves: 3, gain: 0.3 }
  ragged = perlin.Noise { grid_spacing: 330.0, seed: u64(seed) + 1, octaves: 3 }
  hills = Field(place => noise.sample(place.x, place.y))
  roughness = Field(place => ragged.sample(place.x, place.y))
  Land {
    heights: Field(place => height(place, hills.at(place), roughness.at(place))),
    snow: Field(place => drift(place, hills, roughness.at(place))),
  }
}

// This is 0 in the middle of the map, and 1 or more along its edges.
fn remoteness(place: Vector) -> F64 {
  (x, y) = (2.0 * place.x / map_size.x - 1.0, 2.0 * place.y / map_size.y - 1.0)
  (x.abs().powi(3) + y.abs().powi(3)).cbrt()
}

fn height(place: Vector, hill: F64, roughness: F64) -> F64 {
  inland = 68.0 + 115.0 * hill + 2.5 * roughness
  inland - 200.0 * ease(0.66, 1.0, remoteness(place)) - 60.0 * ease(0.9, 1.0, remoteness(place))
}

// The wind scours the ridges, and drops their snow in the hollows and behind the hills.
fn drift(place: Vector, hills: Field, roughness: F64) -> F64 {
  lee = -hills.slope(place).dot(wind)
  shelter = (0.5 - 0.85 * hills.at(place) + 50.0 * lee + 0.13 * roughness).clamp(0.0, 1.0)
  open_sea = ease(0.84, 1.0, remoteness(place) + 0.03 * roughness)
  max(F64(calendar.deepest_snow + 6) * shelter * shelter * (1.0 - open_sea) - 6.0, -1.0)
}

pub fn Land.is_dry(self, place: Vector) -> Bool { @heights.at(place) > 0.0 }

// How deep the snow lies here at the end of every winter.
pub fn Land.snow_depth(self, place: Vector) -> Depth {
  @snow.at(place).ceil().to_int_clamped(0, calendar.deepest_snow)
}

pub fn Land.is_snowy(self, place: Vector, tick: Tick) -> Bool {
  calendar.is_still_snowy(@snow_depth(place), tick)
}
