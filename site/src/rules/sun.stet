// The midnight sun, which circles the horizon and never sets.
import math { tau }
import ./calendar { Tick }
import ./land { Land }
import ./tundra { Boulder, Tundra }
import ./vector { Vector, ease }

// A real sun circles once a day, which here would be once a second.
const ticks_per_circle = 3000.0

// How far a ray toward the sun climbs for each unit that it goes along the ground.
const ray_climb = 0.15

// The compass angle toward the sun.
pub fn bearing(tick: Tick) -> F64 { tau * (F64(tick) / ticks_per_circle - 0.19) }

// From 0 for a body that points at the sun or away from it, to 1 for one that's broadside.
pub fn broadside(heading: F64, sun_bearing: F64) -> F64 { (heading - sun_bearing).sin().powi(2) }

// From 0 in the shadow of a hill, to 1 in the open.
pub fn over_hills(land: Land, place: Vector, toward_sun: Vector) -> F64 {
  ground = max(land.heights.at(place), 0.0)
  var skyline = 0.0
  for step in 1..=6 {
    distance = 45.0 * F64(step)
    skyline = max(skyline, (land.heights.at(place + toward_sun * distance) - ground) / distance)
  }

  ease(ray_climb * 1.9, ray_climb, skyline)
}

pub fn shadow_length(boulder: Boulder) -> F64 { 4.0 * boulder.radius }

// The shadow is half an ellipse, as wide as the boulder.
fn is_shaded_by(boulder: Boulder, place: Vector, toward_sun: Vector) -> Bool {
  offset = place - boulder.center
  behind = -offset.dot(toward_sun)
  aside = (offset + toward_sun * behind).length()
  behind > 0.0 and (behind / shadow_length(boulder)).hypot(aside / boulder.radius) < 1.0
}

// How much of the sun reaches a place, from 0 to 1.
pub fn light(tundra: Tundra, place: Vector, tick: Tick) -> F64 {
  toward_sun = Vector.toward(bearing(tick))
  if tundra.boulders.any(boulder => is_shaded_by(boulder, place, toward_sun)) { return 0.15 }
  0.25 + 0.75 * over_hills(tundra.land, place, toward_sun)
}
