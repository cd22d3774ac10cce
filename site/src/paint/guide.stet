// Marks round the caterpillar that show how to bask, and what each bite gave.
import browser
import math { pi, tau }
import ../rules/calendar
import ../rules/sun
import ../rules/summer { Bite, Summer }
import ../rules/tundra { Tundra }
import ../rules/vector { Vector, ease }
import ./brush { Pen, add_circle, add_line, fill, fill_circle, hex, scatter, stroke }
import ./willows

const crumb_ticks = 40
const gift_ticks = 75

// A small sun, with rays that grow as the body catches more of them, and a line to lie along.
pub fn draw_sundial(pen: Pen, center: Vector, radius: F64, summer: Summer, tundra: Tundra) {
  bearing = sun.bearing(summer.tick)
  (toward_sun, flank) = (Vector.toward(bearing), Vector.toward(bearing + pi / 2.0))
  sunshine = F64(summer.caterpillar.exposure(tundra, summer.tick).sunshine) / 100.0
  pen.begin_path()
  for dot in -7..=7 {
    add_circle(pen, center + flank * (radius * F64(dot) / 6.0), 1.9)
  }

  stroke(pen, "rgb(30 24 20 / 0.45)", 1.6)
  fill(pen, "#fff6dc")
  draw_sun(pen, center + toward_sun * radius, sunshine)
  if summer.caterpillar.posture != :resting { return }
  for ray in -2..=2 {
    travel = (calendar.days(summer.tick) * 1.3 + scatter(ray + 9)).floor_mod(1.0)
    start =
      center + flank * (0.16 * radius * F64(ray)) + toward_sun * (radius * (0.8 - 0.5 * travel))
    pen.begin_path()
    add_line(pen, start, start - toward_sun * 11.0)
    stroke(pen, hex(0xfff0a8).css(opacity: sunshine * (pi * travel).sin()), 2.2)
  }
}

fn draw_sun(pen: Pen, center: Vector, sunshine: F64) {
  pen.begin_path()
  for ray in 0..8 {
    direction = Vector.toward(tau * F64(ray) / 8.0)
    add_line(pen, center + direction * 8.5, center + direction * (9.5 + 6.0 * sunshine))
  }

  add_circle(pen, center, 4.5)
  stroke(pen, "rgb(70 40 10 / 0.55)", 4.2)
  stroke(pen, "#ffe07a", 2.0)
  fill_circle(pen, center, 4.5, "#ffe07a")
}

pub fn draw_crumbs(pen: Pen, bites: [Bite], summer: Summer) {
  for bite in bites {
    age = F64(summer.tick - bite.tick) / F64(crumb_ticks)
    if age >= 1.0 { continue }
    pen.begin_path()
    for crumb in 0..8 {
      key = 16 * bite.tick + crumb
      flight = Vector.toward(tau * scatter(key)) * ((14.0 + 24.0 * scatter(key + 8)) * age.sqrt())
      add_circle(pen, bite.place + flight, 3.4 * (1.0 - age))
    }

    fill(pen, willows.leaf_color(bite.taste).css())
  }
}

// The growth that each bite gave floats up from where its leaf was.
pub fn draw_gifts(pen: Pen, bites: [Bite], summer: Summer) {
  for bite in bites {
    age = F64(summer.tick - bite.tick) / F64(gift_ticks)
    if age >= 1.0 { continue }
    (label, place) = ("+{bite.taste.growth}", bite.place - Vector { y: 16.0 + 34.0 * age })
    pen.global_alpha = ease(1.0, 0.7, age)
    pen.font = "700 22px system-ui, sans-serif"
    pen.text_align = :center
    pen.stroke_style = "#10182e"
    pen.line_width = 5
    pen.stroke_text(label, place.x, place.y)
    pen.fill_style = willows.leaf_color(bite.taste).blend(hex(0xffffff), 0.55).css()
    pen.fill_text(label, place.x, place.y)
  }

  pen.global_alpha = 1
}
