// What a press on the picture is meant for, when several things are within its reach.
import ./geometry { Point }
import ./limbs { Limb }

pub fn nearest_limb(point: Point, limbs: [Limb]) -> Limb {
  limbs.min_by(limb => limb.gap_to(point)) else panic("a tree has a trunk")
}
