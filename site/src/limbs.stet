// The shape that each shoot is drawn in.
import ./geometry { Curve, Point, point_of, wobble }
import ./growth { light_at }
import ./motif { Motif }
import ./tree { Shoot, Tree }
import ./wall { Heading }

const outline_steps = 8

// `load` is how many shoots this one feeds, counting itself.
pub data Limb { key id: Int, shoot: Shoot, curve: Curve, load: Int, light: Int }

pub fn limbs_of(tree: Tree) -> List<Limb> {
  tree.shoots.map(shoot => Limb {
    id: shoot.id,
    shoot,
    curve: curve_of(shoot),
    load: tree.branch(shoot).size,
    light: light_at(tree, shoot.tip()),
  })
}

fn direction(heading: Heading) -> Point {
  Point { x: F64(heading.across), y: -F64(heading.rise) }.unit()
}

// Wood leaves a fork partly in its parent's direction, and then bends round to its own.
pub fn curve_of(shoot: Shoot) -> Curve {
  (from, to) = (point_of(shoot.fork()), point_of(shoot.tip()))
  own = direction(shoot.heading())
  inherited = direction(shoot.route_to_fork().last() else :up)
  Curve {
    from,
    leaving: from + inherited * 17.0 + own * 16.0 + own.sideways() * (wobble(shoot.id, 1) * 4.0),
    arriving: to - own * 34.0 + own.sideways() * (wobble(shoot.id, 2) * 7.0),
    to,
  }
}

fn girth(load: Int) -> F64 { 1.3 + 1.55 * F64(load).sqrt() }

// The wood tapers from its fork to its tip.
fn Limb.radius_at(self, t: F64) -> F64 { girth(@load) * (1.0 - t) + girth(@load - 1) * t }

// The edge of the wood.
pub fn Limb.outline(self) -> Text {
  var left = List<Text>(), right = List<Text>()
  for step in 0..=outline_steps {
    t = F64(step) / F64(outline_steps)
    offset = @curve.direction_at(t).sideways() * @radius_at(t)
    left.push((@curve.at(t) - offset).coordinates())
    right.push((@curve.at(t) + offset).coordinates())
  }

  (base, tip) = (girth(@load).to_fixed(1), girth(@load - 1).to_fixed(1))
  "M {left.join(" L ")} A {tip} {tip} 0 0 1 {right.reversed().join(" L ")}"
    + " A {base} {base} 0 0 1 {left[0]} Z"
}

// How far a point is outside the outline. It's negative on the wood.
pub fn Limb.gap_to(self, point: Point) -> F64 {
  stride = 1.0 / F64(outline_steps)
  gaps = List.filled_by(outline_steps, step => {
    t = F64(step) * stride
    (along, offset) = (@curve.at(t + stride) - @curve.at(t), point - @curve.at(t))
    part = (offset.dot(along) / along.dot(along)).clamp(0.0, 1.0)
    (offset - along * part).length() - @radius_at(t + part * stride)
  })

  gaps.min() else panic("an outline has steps")
}

pub data Leaf { key step: Int, stalk: Point, degrees: F64, scale: F64 }

// A shoot has a leaf for each note of the motif, which is larger for a higher note.
pub fn Limb.leaves(self, motif: Motif) -> List<Leaf> {
  var leaves = List<Leaf>()
  for step, note in motif.steps {
    degree = note else continue
    t = (F64(step) + 0.35) / F64(motif.steps.size)
    side = if (step + @id) % 2 == 0 { 1.0 } else { -1.0 }
    leaves.push(Leaf {
      step,
      stalk: @curve.at(t),
      degrees: @curve.direction_at(t).degrees() + side * 54.0 + wobble(@id, 10 + step) * 16.0,
      scale: 0.8 + 0.07 * F64(degree) + wobble(@id, 20 + step) * 0.08,
    })
  }

  leaves
}

// The heading that leads most nearly from a shoot's fork to a point.
pub fn heading_toward(shoot: Shoot, point: Point) -> Heading {
  pull = point - point_of(shoot.fork())
  nearest =
    Heading.all.max_by(heading => direction(heading).x * pull.x + direction(heading).y * pull.y)
  nearest else shoot.heading()
}
