// How the caterpillar crawls, bends, basks and rolls.
import math
import ./calendar { Tick, tick_seconds }
import ./sun
import ./tundra { Spot, Tundra }
import ./vector { Vector, turn_between }
import ./warmth { Exposure, Percent, Posture, Warmth, crawl_speed }

pub const segment_count = 11

const waking_warmth = 3000
const turn_per_tick = 0.07
const curl_per_tick = 0.09
const gravity = 1900.0
const rolling_friction = 38.0
const drag_per_tick = 0.011

pub type Steering = straight | left | right | toward(Vector)

pub data Controls { steering: Steering = :straight, posture: Posture = :resting }

pub type Caterpillar {
  // This is where its head is, or its middle when it's curled up.
  pub readonly place: Vector,
  pub readonly heading: F64,
  pub readonly warmth: Warmth = waking_warmth,
  pub readonly posture: Posture = :resting,
  // The way that each segment points, from the neck to the tail.
  pub readonly spine: List<F64>,
  // This is zero unless it's curled up.
  pub readonly rolling: Vector = Vector {},
  // The picture follows these two. The curl goes from 0 when it's straight to 1 in a ball.
  pub readonly curl: F64 = 1.0,
  pub readonly distance: F64 = 0.0,
}

pub fn Caterpillar.new(spot: Spot) -> Caterpillar {
  Caterpillar {
    place: spot.place,
    heading: spot.heading,
    spine: List.filled(segment_count, spot.heading),
  }
}

pub fn Caterpillar.spot(self) -> Spot { Spot { place: @place, heading: @heading } }

// How much of its body is side-on to the sun, from 0 to 1.
pub fn Caterpillar.broadside(self, tick: Tick) -> F64 {
  if @posture == :curled { return 0.3 }
  bearing = sun.bearing(tick)
  math.sum_of(@spine, angle => sun.broadside(angle, bearing)) / F64(segment_count)
}

pub fn Caterpillar.exposure(self, tundra: Tundra, tick: Tick) -> Exposure {
  claim result.posture == @posture and result.is_on_snow == tundra.land.is_snowy(@place, tick)

  // Even end-on, its head catches a little.
  caught = (0.1 + 0.9 * @broadside(tick)) * sun.light(tundra, @place, tick)
  Exposure {
    sunshine: (100.0 * caught).round().to_int_clamped(0, 100),
    posture: @posture,
    is_on_snow: tundra.land.is_snowy(@place, tick),
  }
}

// How far a body this warm crawls in one tick.
fn stride(heat: Warmth) -> F64 { F64(crawl_speed(heat)) / 1000.0 * tick_seconds }

pub fn Caterpillar.advance(edit self, controls: Controls, tundra: Tundra, tick: Tick) {
  // Warmth alone sets the length of a step, which only a boulder or a shore can turn aside.
  spec step = F64(crawl_speed(old @warmth)) / 1000.0 * tick_seconds
  claim if controls.posture == :crawling {
    identical(@place, tundra.settle(old @place, old @place + Vector.toward(@heading) * step))
  }

  claim if controls.posture == :resting { identical(@place, old @place) }
  claim if tundra.land.is_dry(old @place) { tundra.land.is_dry(@place) }

  // Uncurling ends a roll, so no speed is kept for later.
  claim if controls.posture != :curled { identical(@rolling, Vector {}) }

  // It warms or cools once, by what it feels where the step ends.
  claim @posture == controls.posture
  claim @warmth == warmth.after_tick(old @warmth, @exposure(tundra, tick))

  start = copy @place
  @posture = controls.posture
  if @posture == :curled {
    @roll(tundra)
  } else {
    @rolling = Vector {}
    @steer(controls.steering)
    if @posture == :crawling {
      @place = tundra.settle(start, start + Vector.toward(@heading) * stride(@warmth))
    }
  }

  @follow_head(start.distance_to(@place))
  @warmth = warmth.after_tick(@warmth, @exposure(tundra, tick))
}

// A claim can't call a function that edits, so it speaks of one `advance` by this.
pub fn Caterpillar.advanced(self, controls: Controls, tundra: Tundra, tick: Tick) -> Caterpillar {
  var next = copy self
  next.advance(controls, tundra, tick)
  next
}

fn Caterpillar.steer(edit self, steering: Steering) {
  wanted = match steering {
    :straight => 0.0
    :left => -turn_per_tick
    :right => turn_per_tick
    :toward(target) => turn_between(@heading, (target - @place).angle())
  }

  @heading += wanted.clamp(-turn_per_tick, turn_per_tick)
}

fn Caterpillar.roll(edit self, tundra: Tundra) {
  pushed = @rolling - tundra.land.heights.slope(@place) * (gravity * tick_seconds)
  speed = pushed.length() * (1.0 - drag_per_tick) - rolling_friction * tick_seconds
  @rolling = pushed.with_length(max(speed, 0.0))
  target = @place + @rolling * tick_seconds
  @place = tundra.settle(@place, target)

  // It bounces off whatever pushed it back, and loses some speed.
  normal = (@place - target).with_length(1.0)
  @rolling -= normal * (1.4 * min(@rolling.dot(normal), 0.0))
  if speed > 20.0 { @heading += 0.2 * turn_between(@heading, @rolling.angle()) }
}

// Each segment swings toward the one in front, which passes a bend down the body.
fn Caterpillar.follow_head(edit self, moved: F64) {
  follow = min(0.26 + moved / 18.0, 1.0)
  var ahead = @heading
  for edit angle in @spine {
    before = copy angle
    angle += follow * (ahead - angle)
    ahead = vector.blend(before, angle, 0.5)
  }

  @distance += moved
  @curl =
    (@curl + (if @posture == :curled { curl_per_tick } else { -curl_per_tick })).clamp(0.0, 1.0)
}
