// Willows, and the leaves that are left on them.
import browser
import ../rules/growth { Taste, sweet_taste }
import ../rules/summer { Summer }
import ../rules/tundra { Tundra }
import ../rules/vector { Vector }
import ../rules/willow { Leaf, Willow }
import ./brush { Color, Pen, add_circle, add_line, add_path, fill, hex, stroke }
import ./camera { Camera }

const leaf_length = 27.0

pub table leaf_color(taste: Taste) -> Color {
  :young      => hex(0x7fd13f)
  :full_grown => hex(0x1fa66b)
  :fading     => hex(0xf5cf3c)
  :bitter     => hex(0x7b3fa8)
}

pub fn draw_branches(pen: Pen, camera: Camera, willows: [Willow]) {
  for willow in willows {
    if not camera.sees(willow.root, willow.reach) { continue }
    brush.glow(pen, willow.root, 1.25 * willow.reach, hex(0x24361c), 0.5)
    pen.begin_path()
    for branch in willow.branches { add_path(pen, branch) }
    stroke(pen, "#3d2619", 5.0)
    stroke(pen, "#9a6540", 2.2)
    pen.begin_path()
    add_circle(pen, willow.root, 5.5)
    fill(pen, "#5b3822")
  }
}

pub fn draw_leaves(pen: Pen, camera: Camera, tundra: Tundra, summer: Summer, seconds: F64) {
  var sweet = List<Leaf>(), bitter = List<Leaf>()
  pen.begin_path()
  for id, leaf in tundra.leaves {
    if not camera.sees(leaf.place, leaf_length) { continue }
    if summer.eaten.has(id) {
      add_line(pen, base_of(leaf), base_of(leaf) + Vector.toward(leaf.angle) * 9.0)
    } else if summer.taste_of(id) == :bitter {
      bitter.push(swaying(leaf, seconds))
    } else {
      sweet.push(swaying(leaf, seconds))
    }
  }

  // An eaten leaf leaves its stalk.
  stroke(pen, "#a9a35c", 1.8)
  draw_prickly_blades(pen, bitter)
  draw_blades(pen, sweet, leaf_color(sweet_taste(summer.day())))
}

fn base_of(leaf: Leaf) -> Vector { leaf.place - Vector.toward(leaf.angle) * 12.0 }

// The breeze swings a leaf about its stalk.
fn swaying(leaf: Leaf, seconds: F64) -> Leaf {
  angle = leaf.angle + 0.09 * (2.1 * seconds + 0.03 * leaf.place.x + leaf.angle).sin()
  Leaf { place: base_of(leaf) + Vector.toward(angle) * 12.0, angle }
}

fn draw_blades(pen: Pen, leaves: [Leaf], color: Color) {
  dark = color.blend(hex(0x12300f), 0.68)
  pen.begin_path()
  for leaf in leaves { add_blade(pen, leaf, -1.0, 1.0) }
  stroke(pen, dark.css(), 2.4)
  fill(pen, color.css())
  pen.begin_path()
  for leaf in leaves { add_blade(pen, leaf, 0.0, 1.0) }
  fill(pen, color.blend(dark, 0.26).css())
}

// A blade bulges this much to each side of its midrib, where -1 and 1 give a whole leaf.
fn add_blade(pen: Pen, leaf: Leaf, left: F64, right: F64) {
  along = Vector.toward(leaf.angle)
  side = Vector { x: -along.y, y: along.x } * 15.0
  (base, middle) = (base_of(leaf), base_of(leaf) + along * (0.58 * leaf_length))
  tip = base + along * leaf_length
  pen.move_to(base.x, base.y)
  pen.quadratic_curve_to(middle.x + side.x * left, middle.y + side.y * left, tip.x, tip.y)
  pen.quadratic_curve_to(middle.x + side.x * right, middle.y + side.y * right, base.x, base.y)
}

// How far each point of a bitter leaf's edge is from its midrib, from the stalk to the tip.
const prickles: List<F64> = [0.0, 2.0, 9.0, 3.5, 11.0, 3.5, 9.0, 2.0, 0.0]

// A bitter leaf is prickly and has a pale edge, so that it can be told without its color.
fn draw_prickly_blades(pen: Pen, leaves: [Leaf]) {
  pen.begin_path()
  for leaf in leaves {
    along = Vector.toward(leaf.angle)
    for side in [Vector { x: -along.y, y: along.x }, Vector { x: along.y, y: -along.x }] {
      add_path(pen, List.filled_by(prickles.size, i => {
        base_of(leaf) + along * (leaf_length * F64(i) / F64(prickles.size - 1)) + side * prickles[i]
      }))
    }
  }

  stroke(pen, "#f0e2fa", 2.2)
  fill(pen, leaf_color(:bitter).css())
}
