// The small plants that are only there to be seen. Each grows where it likes the snow.
import browser
import math { pi, tau }
import random
import ../rules/calendar { Tick }
import ../rules/field { map_size }
import ../rules/sun
import ../rules/tundra { Tundra }
import ../rules/vector { Vector, ease }
import ./brush { Pen, add_circle, add_line, fill, fill_circle, hex, scatter, stroke }
import ./camera { Camera }
import ./ground

type Kind = sedge | saxifrage | poppy | cotton_grass

pub type Flower { place: Vector, kind: Kind, thaw: F64 }

pub fn sow(tundra: Tundra) -> List<Flower> {
  var rng = random.new(1), flowers = List<Flower>()
  for _ in 0..3200 {
    place = Vector { x: map_size.x * rng.float(), y: map_size.y * rng.float() }
    is_shaded = tundra.willows.any(willow => willow.root.distance_to(place) < willow.reach + 20.0)
    if is_shaded or tundra.land.heights.at(place) < 4.0 { continue }
    snow = tundra.land.snow_depth(place)
    flowers.push(Flower {
      place,
      kind: kind_for(snow, rng.below(10)),
      thaw: F64(calendar.thaw_day(snow)),
    })
  }

  flowers
}

table kind_for(snow: Int, roll: Int) -> Kind {
  0..=19   | 0..=2 => :saxifrage
  0..=44   | 3..=4 => :poppy
  55..=140 | 0..=4 => :cotton_grass
  _        | _     => :sedge
}

pub fn draw(pen: Pen, camera: Camera, flowers: [Flower], tick: Tick, seconds: F64) {
  (day, autumn) = (calendar.days(tick), ground.autumn_share(tick))
  grass = hex(0x4f6b34).blend(hex(0xcfa85e), autumn).css()
  for i, flower in flowers {
    if not camera.sees(flower.place, 30.0) or day < flower.thaw { continue }
    bloom = ease(-3.0, 5.0, day - flower.thaw) * ease(66.0, 52.0, day)
    sway = 0.14 * (1.7 * seconds + 0.01 * flower.place.x).sin()
    match flower.kind {
      :sedge => draw_tuft(pen, flower.place, 7 * i, sway, grass)
      :saxifrage => draw_saxifrage(pen, flower.place, 7 * i, bloom)
      :poppy => draw_poppy(pen, flower.place, sun.bearing(tick) + sway, bloom, grass)
      :cotton_grass =>
        draw_cotton(pen, flower.place, 7 * i, sway, ease(0.0, 8.0, day - flower.thaw), grass)
    }
  }
}

fn blade_tip(root: Vector, key: Int, blade: Int, sway: F64) -> Vector {
  angle = -pi / 2.0 + 0.42 * F64(blade - 2) + 0.3 * scatter(key + blade) + sway
  root + Vector.toward(angle) * (9.0 + 11.0 * scatter(key + blade + 1))
}

fn draw_tuft(pen: Pen, root: Vector, key: Int, sway: F64, color: Str) {
  pen.begin_path()
  for blade in 0..5 {
    add_line(pen, root + Vector { x: F64(blade - 2) }, blade_tip(root, key, blade, sway))
  }

  stroke(pen, color, 1.3)
}

fn draw_cotton(pen: Pen, root: Vector, key: Int, sway: F64, bloom: F64, grass: Str) {
  draw_tuft(pen, root, key, sway, grass)
  pen.begin_path()
  for blade in [0, 2, 3] {
    add_circle(pen, blade_tip(root, key, blade, sway), 3.6 * bloom)
  }

  fill(pen, "#fbf7ec")
}

fn draw_saxifrage(pen: Pen, center: Vector, key: Int, bloom: F64) {
  spots = List.filled_by(7, i => center + Vector.toward(2.4 * F64(key + i)) * (4.2 * F64(i).sqrt()))
  pen.begin_path()
  for spot in spots { add_circle(pen, spot, 5.0) }
  fill(pen, "rgb(82 84 48 / 0.3)")
  pen.begin_path()
  for i, spot in spots {
    add_circle(pen, spot, bloom * (1.1 + 1.1 * scatter(key + i)))
  }

  fill(pen, "#d98bc0")
}

// Arctic poppies turn to follow the sun.
fn draw_poppy(pen: Pen, root: Vector, angle: F64, bloom: F64, grass: Str) {
  head = root + Vector.toward(angle) * 12.0
  pen.begin_path()
  add_line(pen, root, head)
  stroke(pen, grass, 1.4)
  pen.begin_path()
  for petal in 0..4 {
    add_circle(
      pen,
      head + Vector.toward(angle + tau * F64(petal) / 4.0) * (2.8 * bloom),
      3.3 * bloom,
    )
  }

  fill(pen, "#fdf0a8")
  fill_circle(pen, head, 1.6, "#8a8a2e")
}
