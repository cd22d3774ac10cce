// Everything that stays the same from one summer to the next.
import json { Json }
import math { tau }
import random { Rng }
import ./field { map_size }
import ./land { Land }
import ./sun
import ./vector { Vector }
import ./willow { Leaf, Willow }

const willow_attempts = 1500
const boulder_attempts = 260

pub data Boulder { center: Vector, radius: F64 }

// A place, and the way that a caterpillar faces there.
pub data Spot { place: Vector, heading: F64 }
pub Spot is Json

pub data Tundra {
  // All the rest is made from this, so it's all that a save needs.
  seed: u32,
  land: Land,
  willows: List<Willow>,
  // These are the leaves of all the willows. A leaf is known by its position in this list.
  leaves: List<Leaf>,
  boulders: List<Boulder>,
  hatching: Spot,
}

pub fn Tundra.new(seed: u32) -> Tundra {
  claim result.seed == seed

  var rng = random.new(seed)
  land = Land(seed)
  willows = plant_willows(land, edit rng)
  hatching = hatching_spot(land, willows)
  leaves = willows.flat_map(willow => willow.leaves)
  var tundra = Tundra { seed, land, willows, leaves, boulders: [], hatching }
  for _ in 0..boulder_attempts {
    boulder = Boulder { center: anywhere(edit rng), radius: 17.0 + 28.0 * rng.float().powi(2) }
    if tundra.has_room_for(boulder) { tundra.boulders.push(boulder) }
  }

  tundra
}

fn anywhere(edit rng: Rng) -> Vector {
  Vector { x: map_size.x * rng.float(), y: map_size.y * rng.float() }
}

fn is_inland(land: Land, center: Vector, radius: F64) -> Bool {
  claim if result { land.is_dry(center) }

  for i in 0..12 {
    if not land.is_dry(center + Vector.toward(tau * F64(i) / 12.0) * radius) { return false }
  }

  land.is_dry(center)
}

fn plant_willows(land: Land, edit rng: Rng) -> List<Willow> {
  var willows = List<Willow>()
  for _ in 0..willow_attempts {
    root = anywhere(edit rng)
    willow = Willow(root, land.snow_depth(root), edit rng)
    is_crowded = willows.any(other => other.root.distance_to(root) < 370.0)
    is_dry =
      is_inland(land, root, willow.reach) and willow.leaves.all(leaf => land.is_dry(leaf.place))
    if is_dry and not is_crowded { willows.push(willow) }
  }

  willows
}

// A boulder leaves a way round itself, so that nothing is ever walled in.
fn Tundra.has_room_for(self, boulder: Boulder) -> Bool {
  (center, room) = (boulder.center, boulder.radius + 45.0)
  is_inland(@land, center, room)
    and center.distance_to(@hatching.place) > room + 200.0
    and @willows.all(willow => center.distance_to(willow.root) > willow.reach + room)
    and @boulders.all(other => center.distance_to(other.center) > other.radius + room)
}

// The egg is laid in the sun, just west of a willow that thaws early, near the middle of the
// island.
fn hatching_spot(land: Land, willows: [Willow]) -> Spot {
  // However good a wet place is otherwise, it's never chosen over one that's well inland.
  claim if any willow in willows {
    is_inland(land, willow.root - Vector { x: willow.reach + 110.0 }, 110.0)
  } {
    land.is_dry(result.place)
  }

  spots = willows.map(willow => Spot {
    place: willow.root - Vector { x: willow.reach + 110.0 },
    heading: 0.0,
  })

  best = spots.min_by(spot => drawbacks(land, spot.place))
  best else Spot { place: map_size / 2.0, heading: 0.0 }
}

fn drawbacks(land: Land, place: Vector) -> Int {
  // Water outweighs all the other drawbacks together.
  claim (result < 100_000) == is_inland(land, place, 110.0)

  depth = land.snow_depth(place)
  snow_ahead = land.snow_depth(place + Vector { x: 190.0 })
  from_middle = place.distance_to(map_size / 2.0).to_int_clamped(0, 10_000)
  wetness = if is_inland(land, place, 110.0) { 0 } else { 100_000 }
  shade = if sun.over_hills(land, place, Vector { x: 1.0 }) < 1.0 { 5000 } else { 0 }
  wetness + shade + from_middle + 40 * (depth - 30).abs() + 80 * max(snow_ahead - depth, 0)
}

// Where a body that moves between two places ends up, once boulders and shores have turned it
// aside.
pub fn Tundra.settle(self, from: Vector, to: Vector) -> Vector {
  claim if @land.is_dry(from) { @land.is_dry(result) }

  // On open ground, it gets just where it was going.
  spec is_blocked = any boulder in @boulders {
    boulder.center.distance_to(to) < boulder.clearance()
  }

  claim if @land.is_dry(to) and not is_blocked { identical(result, to) }

  place = @clear_of_boulders(to)
  if @land.is_dry(place) { return place }
  uphill = @land.heights.slope(place).with_length(1.0)
  along_shore = place + uphill * ((from - place).dot(uphill) + 0.2)
  if @land.is_dry(along_shore) { along_shore } else { from }
}

fn Tundra.clear_of_boulders(self, place: Vector) -> Vector {
  boulder =
    @boulders.first_where(it => it.center.distance_to(place) < it.clearance()) else return place
  boulder.center + (place - boulder.center).with_length(boulder.clearance())
}

// How near its center a caterpillar's head can come.
pub fn Boulder.clearance(self) -> F64 { @radius + 9.0 }
