// The rings that show where the chosen shoot could be tied.
import ./garden { Garden }
import ./geometry { Point, point_of }
import ./tree { Shoot }
import ./wall { Heading }

pub const ring_radius = 13.0
pub const ring_line = 2.5

pub data Ring { key heading: Heading, center: Point }

// There's one on each other peg that a tie could bring the shoot's tip to.
pub fn rings_for(shoot: Shoot, garden: Garden) -> List<Ring> {
  Heading.all
    .filter(heading => heading != shoot.heading() and garden.can_tie(shoot, heading))
    .map(heading => Ring { heading, center: tip_after_tie(shoot, heading) })
}

pub fn tip_after_tie(shoot: Shoot, heading: Heading) -> Point {
  point_of(shoot.fork().toward(heading))
}
