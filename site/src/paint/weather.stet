// The first snow of autumn.
import browser
import ../rules/advice { warning_days }
import ../rules/calendar { Tick, frost_day }
import ../rules/land { Land }
import ../rules/vector { Vector, ease }
import ./brush { Pen, add_circle, fill, hex, scatter, stroke }
import ./camera { Camera }
import ./ground { trace_above }

// From 0 when the frost is announced, to 1 when it comes.
pub fn nearness_of_frost(tick: Tick) -> F64 {
  ((calendar.days(tick) - F64(frost_day - warning_days)) / F64(warning_days)).clamp(0.0, 1.0)
}

// The first flakes settle where the drifts will be, so the whiter the ground, the later its thaw.
pub fn draw_dusting(pen: Pen, camera: Camera, land: Land, tick: Tick) {
  strength = ease(0.0, 0.3, nearness_of_frost(tick))
  if strength == 0.0 { return }
  for depth in [20.0, 40.0, 70.0, 100.0] {
    trace_above(pen, camera, land.snow, depth)
    fill(pen, hex(0xeef5ff).css(opacity: 0.2 * strength))
    stroke(pen, hex(0xffffff).css(opacity: 0.4 * strength), 1.5)
  }
}

// This draws in pixels. The heaviness runs from 0 to 1.
pub fn draw_snowfall(pen: Pen, screen: Vector, heaviness: F64, seconds: F64) {
  pen.begin_path()
  for flake in 0..(heaviness * screen.x * screen.y / 4000.0).to_int_clamped(0, 400) {
    nearness = 0.35 + scatter(3 * flake)
    x = scatter(3 * flake + 1) * screen.x
      + nearness * (55.0 * seconds + 14.0 * (seconds + F64(flake)).sin())
    y = scatter(3 * flake + 2) * screen.y + nearness * 70.0 * seconds
    add_circle(pen, Vector { x: x.floor_mod(screen.x), y: y.floor_mod(screen.y) }, 1.9 * nearness)
  }

  fill(pen, "rgb(255 255 255 / 0.8)")
}
