// What a press on the picture is meant for, when several things are within its reach.
import ./geometry { Point }
import ./limbs { Limb }
import ./tree { Shoot }
import ./wall { Heading }

pub type Target = wood(Shoot) | ring(Heading) | shears

// A ring or the shears. The radius goes to the outside of its line.
pub data Button { target: Target, center: Point, radius: F64 }

fn Button.gap_to(self, point: Point) -> F64 { max((point - @center).length() - @radius, 0.0) }

pub fn nearest_limb(point: Point, limbs: [Limb]) -> Limb {
  limbs.min_by(limb => limb.gap_to(point)) else panic("a tree has a trunk")
}

// The buttons are drawn over the wood, the first of them on top. So one has all the points inside
// it, and those outside that are nearer to it than to any wood.
pub fn target_at(point: Point, limbs: [Limb], buttons: [Button]) -> Target {
  limb = nearest_limb(point, limbs)
  button = buttons.min_by(it => it.gap_to(point)) else return :wood(limb.shoot)
  gap = button.gap_to(point)
  if gap == 0.0 or gap < limb.gap_to(point) { button.target } else { :wood(limb.shoot) }
}
