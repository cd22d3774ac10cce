// The polar night, with a slice cut through the snow where the caterpillar lies frozen.
import browser
import ../rules/life { Life }
import ../rules/vector { Vector, ease }
import ./brush { Pen, add_circle, add_line, add_path, fill, glow, hex, scatter, stroke }
import ./weather
import ./woolly { Woolly }

const slice_points = 90

// The slice runs from west to east through the caterpillar, which is in the middle of the screen.
data Slice { life: read Life, screen: Vector, fallen: F64 }

// This draws in pixels, and the time is counted from the start of the winter.
pub fn draw(pen: Pen, screen: Vector, life: Life, seconds: F64, motion_seconds: F64) {
  draw_sky(pen, screen, motion_seconds)
  draw_aurora(pen, screen, motion_seconds)
  draw_far_hills(pen, screen)
  slice = Slice { life, screen, fallen: ease(0.0, 2.0, seconds) }
  slice.draw_layers(pen)
  slice.draw_sleeper(pen)
  slice.draw_ruler(pen)
  weather.draw_snowfall(pen, screen, 0.3, 0.5 * motion_seconds)
}

fn fill_downward(pen: Pen, top: F64, bottom: F64, top_color: Str, bottom_color: Str) {
  gradient = pen.create_linear_gradient(0, top, 0, bottom)
  gradient.add_color_stop(0, top_color)
  gradient.add_color_stop(1, bottom_color)
  pen.fill_style = gradient
  pen.fill()
}

fn draw_sky(pen: Pen, screen: Vector, seconds: F64) {
  pen.begin_path()
  pen.rect(0, 0, screen.x, screen.y)
  fill_downward(pen, 0.0, 0.8 * screen.y, "#060a1e", "#21406b")
  pen.begin_path()
  for star in 0..150 {
    place = Vector { x: scatter(3 * star) * screen.x, y: scatter(3 * star + 1) * 0.7 * screen.y }
    add_circle(
      pen,
      place,
      (0.4 + scatter(3 * star + 2).powi(3)) * (1.0 + 0.25 * (2.0 * seconds + F64(star)).sin()),
    )
  }

  fill(pen, "#dfe8ff")
}

// A curtain of light is a row of upright strips, which all use one gradient.
fn draw_aurora(pen: Pen, screen: Vector, seconds: F64) {
  gradient = pen.create_linear_gradient(0, -1, 0, 0)
  gradient.add_color_stop(0, "rgb(170 90 240 / 0)")
  gradient.add_color_stop(0.45, "rgb(110 130 240 / 0.25)")
  gradient.add_color_stop(0.9, "rgb(90 255 180 / 0.75)")
  gradient.add_color_stop(1, "rgb(90 255 180 / 0)")
  for curtain in [0.0, 1.0] {
    for strip in 0..(screen.x / 4.0).ceil().to_int_clamped(0, 1200) {
      (x, drift) = (4.0 * F64(strip), 0.2 * seconds + 2.4 * curtain)
      wave = 0.07 * (x / 260.0 + drift).sin() + 0.025 * (x / 83.0 - 1.7 * drift).sin()
      shimmer = 0.5
        + 0.3 * (x / 170.0 - 2.0 * drift).sin()
        + 0.1 * (x / 13.0 + 4.0 * drift).sin() * (x / 37.0).sin()
      pen.save()
      pen.translate(x, screen.y * (0.43 - 0.17 * curtain + wave))
      pen.scale(1, screen.y * (0.16 + 0.2 * shimmer))
      pen.global_alpha = shimmer * (0.9 - 0.4 * curtain)
      pen.fill_style = gradient
      pen.fill_rect(0, -1, 4, 1)
      pen.restore()
    }
  }
}

// Begins a path round everything below a line that crosses the screen.
fn trace_below(pen: Pen, screen: Vector, y_at: fn(F64) -> F64) {
  pen.begin_path()
  add_path(pen, List.filled_by(slice_points + 1, i => {
    x = screen.x * F64(i) / F64(slice_points)
    Vector { x, y: y_at(x) }
  }))

  pen.line_to(screen.x, screen.y)
  pen.line_to(0, screen.y)
}

fn draw_far_hills(pen: Pen, screen: Vector) {
  trace_below(
    pen,
    screen,
    x => screen.y * (0.66 - 0.06 * (x / 210.0).sin().abs() - 0.02 * (x / 67.0).sin()),
  )
  fill_downward(pen, 0.55 * screen.y, screen.y, "#3a5684", "#16264a")
}

fn Slice.place_at(self, x: F64) -> Vector {
  @life.summer.caterpillar.place + Vector { x: (x - @screen.x / 2.0) * 0.9 }
}

fn Slice.ground_y(self, x: F64) -> F64 {
  heights = @life.tundra.land.heights
  rise = max(heights.at(@place_at(x)), 0.0) - heights.at(@life.summer.caterpillar.place)
  @screen.y * (0.82 - 0.0019 * rise)
}

fn Slice.surface_y(self, x: F64) -> F64 {
  depth = max(@life.tundra.land.snow.at(@place_at(x)), 0.0)
  @ground_y(x) - @screen.y * 0.0014 * depth * @fallen
}

fn Slice.draw_layers(self, pen: Pen) {
  trace_below(pen, @screen, x => @surface_y(x))
  fill_downward(pen, 0.58 * @screen.y, @screen.y, "#e9f2ff", "#7f9fd4")
  for layer in 1..4 {
    trace_below(pen, @screen, x => vector.blend(@surface_y(x), @ground_y(x), F64(layer) / 4.0))
    fill(pen, "rgb(70 105 175 / 0.1)")
  }

  trace_below(pen, @screen, x => @ground_y(x))
  fill_downward(pen, 0.68 * @screen.y, @screen.y, "#4a3f45", "#1b1826")
  pen.begin_path()
  for stone in 0..110 {
    x = scatter(2 * stone) * @screen.x
    add_circle(
      pen,
      Vector { x, y: @ground_y(x) + 12.0 + 220.0 * scatter(2 * stone + 1) },
      1.5 + 5.0 * scatter(stone + 900).powi(3),
    )
  }

  fill(pen, "rgb(190 180 200 / 0.14)")
}

fn Slice.draw_sleeper(self, pen: Pen) {
  size = woolly.size_after(@life.summer.moults) * min(@screen.y / 800.0, 1.0)
  place = Vector { x: @screen.x / 2.0, y: @ground_y(@screen.x / 2.0) - 19.0 * size }
  glow(pen, place, 75.0 * size, hex(0xffb066), 0.6)
  Woolly { body: @life.summer.caterpillar, place, size, frost: 0.3 }.draw(pen, Vector { y: -1.0 })
}

fn Slice.draw_ruler(self, pen: Pen) {
  middle = @screen.x / 2.0
  x = middle + 58.0
  (top, bottom) = (Vector { x, y: @surface_y(middle) }, Vector { x, y: @ground_y(middle) })
  pen.begin_path()
  add_line(pen, top, bottom)
  for end in [top, bottom] {
    add_line(pen, end - Vector { x: 7.0 }, end + Vector { x: 7.0 })
  }

  stroke(pen, "#e8743b", 2.5)
  label = "{(F64(@life.snow_here()) * @fallen).to_fixed(0)} cm"
  y = top.blend(bottom, 0.5).y
  pen.begin_path()
  pen.round_rect(x + 12.0, y - 13.0, 68, 26, 13)
  fill(pen, "#10182e")
  pen.font = "600 14px system-ui, sans-serif"
  pen.text_align = :center
  pen.fill_style = "#f8f2e4"
  pen.fill_text(label, x + 46.0, y + 5.0)
}
