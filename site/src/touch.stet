// What a press on the picture takes. The browser finds the zone that it's in, and may let a finger
// just miss one. The zones overlap, so that only says what's in reach, and the distances decide.
import ./geometry { Point }
import ./limbs { Limb }
import ./rings { Ring, ring_line, ring_radius }
import ./shears { shears_line, shears_radius }
import ./tree { Shoot }
import ./wall { Heading }

pub type Target = wood(Shoot) | ring(Heading) | shears

// Each lies over the ones before it. A grip is a band along a shoot, and a ring's zone is wider
// than the ring. The shears' zone is just what's drawn, and a phone has none.
pub type Zone = wall | grip | ring | shears

// How far a zone reaches from the middle of the wood or of the ring, in the picture's units.
pub data Reach { grip: F64, ring: F64 }

pub const usual_reach = Reach { grip: 23.0, ring: 26.0 }
pub const phone_reach = Reach { grip: 39.0, ring: 40.0 }

// The middle of a grip. It starts a little way from the fork, where several shoots crowd together.
pub fn grip_line(limb: Limb) -> Text {
  "M {[0.25, 0.5, 0.75, 1.0].map(t => limb.curve.at(t).coordinates()).join(" L ")}"
}

pub fn target_at(
  point: Point,
  zone: Zone,
  limbs: [Limb],
  rings: [Ring],
  shears: Point?,
) -> Target? {
  limb = limbs.min_by(it => it.gap_to(point)) else panic("a tree has a trunk")
  match zone {
    // The foot of the trunk and the very end of a tip are wood that no grip covers.
    :wall => if limb.gap_to(point) <= 0.0 { :wood(limb.shoot) } else { none }
    :grip => :wood(limb.shoot)
    :ring => disc_or_wood(point, rings.map(ring_disc), limb)
    :shears => disc_or_wood(point, [shears_disc(try shears)] + rings.map(ring_disc), limb)
  }
}

// The discs are drawn over the wood, the first of them on top. So one has all the points inside it,
// and those outside that are nearer to it than to the nearest wood.
fn disc_or_wood(point: Point, discs: [Disc], nearest: Limb) -> Target {
  disc = discs.min_by(it => it.gap_to(point)) else return :wood(nearest.shoot)
  gap = disc.gap_to(point)
  if gap == 0.0 or gap < nearest.gap_to(point) { disc.target } else { :wood(nearest.shoot) }
}

// What a ring or the shears cover. The radius goes to the outside of the line.
data Disc { target: Target, center: Point, radius: F64 }

fn Disc.gap_to(self, point: Point) -> F64 { max((point - @center).length() - @radius, 0.0) }

fn ring_disc(ring: Ring) -> Disc {
  Disc { target: :ring(ring.heading), center: ring.center, radius: ring_radius + ring_line / 2.0 }
}

fn shears_disc(center: Point) -> Disc {
  Disc { target: :shears, center, radius: shears_radius + shears_line / 2.0 }
}
