// The caterpillar: a bending chain of segments under a coat of long hair.
import browser
import math { pi, tau }
import ../rules/caterpillar { Caterpillar, segment_count }
import ../rules/growth { Moults }
import ../rules/vector { Vector, ease, turn_between }
import ../rules/warmth
import ./brush { Color, Pen, add_circle, add_line, fill, fill_circle, glow, hex, scatter, stroke }

const spacing = 6.4
const hairs_per_segment = 22

data Segment { place: Vector, angle: F64, radius: F64 }

// The size is 1 for a hatchling, and the frost, which also curls it up, runs from 0 to 1.
pub data Woolly { body: Caterpillar, place: Vector, size: F64, frost: F64 = 0.0 }

pub fn size_after(moults: Moults) -> F64 { 1.0 + 0.1 * F64(moults) }

pub fn Woolly.draw(self, pen: Pen, toward_sun: Vector) {
  segments = @segments()
  pen.save()
  pen.line_cap = :round
  pen.translate(@place.x, @place.y)
  pen.scale(@size, @size)
  draw_shadow(pen, segments, toward_sun)
  glow(pen, segments[segment_count / 2].place, 62.0, hex(0xffb347), 0.6 * @heat() * @heat())
  @draw_coat(pen, segments, toward_sun)
  fill_circle(pen, Vector {}, 10.0 * ease(0.7, 1.0, @curl()), "#2b160e")
  draw_back(pen, segments, hex(0xf6d66a).blend(hex(0xffffff), @frost))
  draw_head(pen, segments[0])
  pen.restore()
}

pub fn Woolly.middle(self) -> Vector { @place + @segments()[segment_count / 2].place * @size }

fn Woolly.curl(self) -> F64 { ease(0.0, 1.0, max(@body.curl, 4.0 * @frost)) }
fn Woolly.heat(self) -> F64 { F64(@body.warmth) / F64(warmth.hottest) }

// The head comes first, and all are measured from the caterpillar's place.
fn Woolly.segments(self) -> List<Segment> {
  curl = @curl()
  var segments = List<Segment>(), place = Vector {}
  for i, angle in @body.spine {
    // A wave of bunching runs from the tail to the head as it crawls.
    bunching = (0.21 * @body.distance + 0.75 * F64(i)).sin() * (1.0 - curl)
    coiled = @coiled(i)
    taper = 1.0 - 0.3 * (2.0 * F64(i) / F64(segment_count - 1) - 1.0).powi(4)
    segments.push(Segment {
      place: place.blend(coiled.place, curl),
      angle: angle + curl * turn_between(angle, coiled.angle),
      radius: (6.2 + 0.9 * bunching) * taper,
    })

    place -= Vector.toward(angle) * (spacing * (1.0 - 0.3 * bunching))
  }

  segments
}

// Where a segment lies in the ball, which spins as it rolls.
fn Woolly.coiled(self, index: Int) -> Segment {
  angle = @body.heading + 0.05 * @body.distance - 0.52 * F64(index)
  Segment {
    place: Vector.toward(angle) * (9.5 + 0.6 * F64(index)),
    angle: angle + pi / 2.0,
    radius: 0.0,
  }
}

fn draw_shadow(pen: Pen, segments: [Segment], toward_sun: Vector) {
  pen.begin_path()
  for segment in segments {
    add_line(pen, segment.place, segment.place - toward_sun * (2.6 * segment.radius))
  }

  stroke(pen, "rgb(24 28 60 / 0.3)", 17.0)
}

// Hair that points at the sun is lit, so a flank that's broadside shines from end to end.
fn Woolly.draw_coat(self, pen: Pen, segments: [Segment], toward_sun: Vector) {
  rime = max(@frost, 0.4 * ease(0.3, 0.0, @heat()))
  add_hairs(pen, segments, 2.5, _ => true)
  stroke(pen, hex(0x5a2410).blend(hex(0x8fa3c4), rime).css(), 1.5)
  add_hairs(pen, segments, 2.1, _ => true)
  stroke(pen, hex(0xd2691e).blend(hex(0xcfe0f5), rime).css(), 1.1)
  add_hairs(pen, segments, 2.6, direction => direction.dot(toward_sun) > 0.6)
  stroke(pen, hex(0xffc866).blend(hex(0xffffff), rime).css(), 0.75)
}

fn add_hairs(pen: Pen, segments: [Segment], length: F64, is_drawn: fn(Vector) -> Bool) {
  pen.begin_path()
  for i, segment in segments {
    is_end = i == 0 or i == segments.size - 1
    for hair in 0..hairs_per_segment {
      key = i * hairs_per_segment + hair
      angle = tau * (F64(hair) + scatter(key)) / F64(hairs_per_segment)
      direction = Vector.toward(segment.angle + angle)
      if not is_drawn(direction) or (not is_end and angle.sin().abs() < 0.55) { continue }
      reach = segment.radius * length * (0.75 + 0.3 * scatter(key + 500))
      add_line(pen, segment.place, segment.place + direction * reach)
    }
  }
}

fn draw_back(pen: Pen, segments: [Segment], tuft: Color) {
  for i, segment in reverse segments {
    fill_circle(
      pen,
      segment.place,
      0.86 * segment.radius,
      if i % 2 == 0 { "#2b160e" } else { "#44200f" },
    )
  }

  pen.begin_path()
  for i in 2..segments.size by 2 {
    add_circle(pen, segments[i].place, 0.28 * segments[i].radius)
  }

  fill(pen, tuft.css())
}

fn draw_head(pen: Pen, neck: Segment) {
  center = neck.place + Vector.toward(neck.angle) * 4.5
  fill_circle(pen, center, 5.4, "#170e0c")
  for side in [-0.75, 0.75] {
    eye = center + Vector.toward(neck.angle + side) * 3.2
    fill_circle(pen, eye, 1.7, "#fdf6e3")
    fill_circle(pen, eye + Vector.toward(neck.angle) * 0.6, 0.95, "#170e0c")
  }
}
