// The island itself: turf, water and snow.
import browser
import extra/perlin
import ../rules/calendar { Tick }
import ../rules/field { Field, cell_size, columns, map_size, rows }
import ../rules/land { Land }
import ../rules/vector { Vector, ease }
import ./camera { Camera }
import ./outlines { outlines }
import ./brush {
  Color, Pen, add_loop, add_view, fill, fill_circle, hex, new_sheet, put_pixels, scatter, stroke,
}

const grain_size = 512

// The turf's colors take a while to work out, so they're painted once for each island.
pub data Turf { summer: HTMLCanvasElement, autumn: HTMLCanvasElement, grain: HTMLCanvasElement }

data Palette { gravel: Color, heath: Color, moss: Color, lichen: Color }

const summer_palette = Palette {
  gravel: hex(0xb9a781),
  heath: hex(0x8e8f58),
  moss: hex(0x527352),
  lichen: hex(0x9c7a62),
}

const autumn_palette = Palette {
  gravel: hex(0xb49c7e),
  heath: hex(0xa0693f),
  moss: hex(0x77603c),
  lichen: hex(0x8f4438),
}

pub fn Turf.new(land: Land) -> Turf {
  noise = perlin.Noise { grid_spacing: 170.0, octaves: 2 }
  mottling = Field(place => noise.sample(place.x, place.y))
  summer = new_sheet(columns, rows, sheet => paint_turf(sheet, land, mottling, summer_palette))
  autumn = new_sheet(columns, rows, sheet => paint_turf(sheet, land, mottling, autumn_palette))
  grain = new_sheet(2 * grain_size, 2 * grain_size, paint_grain)
  Turf { summer: summer.canvas, autumn: autumn.canvas, grain: grain.canvas }
}

fn paint_turf(sheet: Pen, land: Land, mottling: Field, palette: Palette) {
  put_pixels(sheet, columns, rows, (x, y) => {
    (snow, mottle) = (land.snow.at_corner(x, y), mottling.at_corner(x, y))
    palette.gravel
      .blend(palette.heath, ease(-6.0, 26.0, snow + 14.0 * mottle))
      .blend(palette.moss, ease(28.0, 100.0, snow + 30.0 * mottle))
      .blend(palette.lichen, 0.28 * ease(-0.1, -0.7, mottle))
      .blend(palette.gravel, ease(9.0, 1.0, land.heights.at_corner(x, y)))
  })
}

// A tile of moss and grit, which repeats across the island.
fn paint_grain(sheet: Pen) {
  sheet.scale(2, 2)
  for i in 0..5200 {
    radius = 0.6 + 5.0 * scatter(3 * i).powi(7)
    place = Vector { x: scatter(3 * i + 1), y: scatter(3 * i + 2) }
        * (F64(grain_size) - 2.0 * radius)
      + radius
    color = if i % 5 < 2 { "rgb(255 244 205 / 0.17)" } else { "rgb(38 44 28 / 0.13)" }
    fill_circle(sheet, place, radius, color)
  }
}

// From 0 while the tundra is green, to 1 once it has turned.
pub fn autumn_share(tick: Tick) -> F64 { ease(46.0, 62.0, calendar.days(tick)) }

pub fn draw_turf(pen: Pen, camera: Camera, turf: Turf, tick: Tick) {
  autumn = autumn_share(tick)
  if autumn < 1.0 { cover_map(pen, turf.summer) }
  if autumn > 0.0 {
    pen.global_alpha = autumn
    cover_map(pen, turf.autumn)
    pen.global_alpha = 1
  }

  (first, last) =
    (camera.top_left() / F64(grain_size), camera.to_map(camera.screen) / F64(grain_size))
  for row in tile(first.y)..=tile(last.y) {
    for column in tile(first.x)..=tile(last.x) {
      pen.draw_image(turf.grain, column * grain_size, row * grain_size, grain_size, grain_size)
    }
  }
}

fn tile(position: F64) -> Int { position.floor().to_int_clamped(0, 8) }

// Each pixel of the picture is centered on one of the map's corners.
fn cover_map(pen: Pen, picture: HTMLCanvasElement) {
  pen.draw_image(
    picture,
    -cell_size / 2.0,
    -cell_size / 2.0,
    map_size.x + cell_size,
    map_size.y + cell_size,
  )
}

// Begins a path round everything in view where the field is above the level.
pub fn trace_above(pen: Pen, camera: Camera, field: Field, level: F64) {
  pen.begin_path()
  for points in outlines(field, level, camera.patch()) { add_loop(pen, points) }
}

pub fn draw_contours(pen: Pen, camera: Camera, land: Land) {
  for level in 14..170 by 14 {
    trace_above(pen, camera, land.heights, F64(level))
    stroke(pen, "rgb(58 44 26 / 0.24)", 1.2)
  }
}

table Water | below: F64 | color: Str {
  shallows  | 0.0        | "#5fa3a3"
  shelf     | -5.0       | "#40868f"
  deep      | -18.0      | "#255c75"
  open_sea  | -50.0      | "#153c59"
}

pub fn draw_water(pen: Pen, camera: Camera, land: Land, seconds: F64) {
  for water in Water.all {
    trace_above(pen, camera, land.heights, water.below)
    add_view(pen, camera)
    pen.fill_style = water.color
    pen.fill(:evenodd)
  }

  lapping = (0.25 * seconds).floor_mod(1.0)
  trace_above(pen, camera, land.heights, -3.5 * (1.0 - lapping))
  stroke(pen, hex(0xffffff).css(opacity: 0.4 * lapping), 1.5)
  trace_above(pen, camera, land.heights, 0.0)
  stroke(pen, "rgb(235 245 235 / 0.65)", 2.5)
}

// What's left of last winter's snow. Whatever is buried shows through a little.
pub fn draw_snow(pen: Pen, camera: Camera, land: Land, tick: Tick) {
  melted = calendar.melted_exactly(tick)
  trace_above(pen, camera, land.snow, melted)
  stroke(pen, "rgb(40 50 45 / 0.16)", 16.0)
  fill(pen, "rgb(226 234 250 / 0.87)")
  stroke(pen, "#f4f9fc", 2.5)
  for thickness in [7.0, 28.0] {
    trace_above(pen, camera, land.snow, melted + thickness)
    fill(pen, "rgb(250 252 255 / 0.4)")
  }
}

// Snow that lies on water is tinted as ice, since the shore under it still stops a caterpillar.
pub fn draw_ice(pen: Pen, camera: Camera, land: Land) {
  trace_above(pen, camera, land.heights, -0.4)
  stroke(pen, "rgb(50 120 150 / 0.4)", 2.0)
  add_view(pen, camera)
  pen.fill_style = "rgb(70 165 190 / 0.3)"
  pen.fill(:evenodd)
}
