// Arctic willows, which creep flat along the ground.
import math { tau }
import random { Rng }
import ./calendar { Depth }
import ./vector { Vector }

const leaf_spacing = 21.0
const stalk_length = 12.0

pub data Leaf { place: Vector, angle: F64 }

// Each branch is a line of joints that begins at the root.
pub data Willow { root: Vector, reach: F64, branches: List<List<Vector>>, leaves: List<Leaf> }

// Snow shelters a willow in winter and waters it in summer, so the deepest drifts grow the biggest.
pub fn Willow.new(root: Vector, snow: Depth, edit rng: Rng) -> Willow {
  branch_count = 4 + snow / 45
  leaves_per_branch = 2 + (snow + 20) / 40
  reach = F64(leaves_per_branch + 1) * leaf_spacing + stalk_length
  var willow = Willow { root, reach, branches: [], leaves: [] }
  first_angle = tau * rng.float()
  for branch in 0..branch_count {
    angle = first_angle + tau * (F64(branch) + 0.4 * rng.float()) / F64(branch_count)
    willow.grow_branch(angle, leaves_per_branch, 0.5 * (rng.float() - 0.5))
  }

  willow
}

fn Willow.grow_branch(edit self, first_angle: F64, leaf_count: Int, bend: F64) {
  var tip = @root + Vector.toward(first_angle) * leaf_spacing * 0.6
  var joints: List<Vector> = [@root, tip]
  for joint in 0..leaf_count {
    angle = first_angle + bend * F64(joint + 1)
    tip += Vector.toward(angle) * leaf_spacing
    joints.push(tip)

    // Leaves grow on alternate sides, and the last one points straight on.
    side = if joint == leaf_count - 1 { 0.0 } else if joint % 2 == 0 { 0.9 } else { -0.9 }
    @leaves.push(Leaf {
      place: tip + Vector.toward(angle + side) * stalk_length,
      angle: angle + side,
    })
  }

  @branches.push(joints)
}

test "deep snow grows more leaves, and all of them are within the willow's reach" (seed: u32) {
  var rng = random.new(seed)
  (scrub, thicket) = (Willow(Vector {}, 0, edit rng), Willow(Vector {}, 140, edit rng))
  expect scrub.leaves.size == 8 and thicket.leaves.size == 42
  expect scrub.leaves.all(leaf => leaf.place.length() <= scrub.reach)
  expect thicket.leaves.all(leaf => leaf.place.length() <= thicket.reach)
}
