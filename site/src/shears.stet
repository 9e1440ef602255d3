// Where the shears are drawn beside the chosen shoot.
import ./forecast { Forecast, woken_shoots }
import ./garden { Garden }
import ./geometry { Curve, Point }
import ./limbs { curve_of }
import ./tree { Shoot }

pub const shears_radius = 20.0
pub const shears_line = 2.0

// They're this far to one side of the shoot, so that a double click can't cut it.
const offset = 46.0

// From their middle to that of a woken stem or bud, this leaves some wall showing.
const clearance = shears_radius + 10.0

// The point on the wood at which it's cut.
pub fn cut_mark(curve: Curve) -> Point { curve.at(0.16) }

// The trunk can't be cut, so it has none. They keep clear of the woken buds both before the cut and
// after it, so that they stay still as the pointer comes and goes.
pub fn shears_for(shoot: Shoot, garden: Garden, forecast: Forecast) -> Point? {
  pruned = garden.after_cut(shoot) catch _ { return none }
  shears_place(curve_of(shoot), forecast.woken + woken_shoots(pruned), forecast.notched)
}

// They go on the shoot's lower side. If they would hide one of the `woken` there, they go on its
// other side, or else farther back or along. Where that leaves a choice, they keep off the
// `notched` too.
pub fn shears_place(curve: Curve, woken: [Shoot], notched: [Shoot]) -> Point {
  along = curve.direction_at(0.5)
  below = along.sideways() * (if along.sideways().y < -0.3 { -offset } else { offset })
  anchors = [cut_mark(curve), cut_mark(curve) - along * 55.0, curve.at(0.75)]
  places = anchors.flat_map(anchor => [anchor + below, anchor - below])
  best = places.max_by(place => (room_at(place, woken), room_at(place, notched)))
  best else panic("there are six places")
}

// How far a place is from the nearest of these stems. More than the clearance is no better.
fn room_at(place: Point, shoots: [Shoot]) -> F64 {
  stems = shoots.flat_map(shoot => List.filled_by(21, i => curve_of(shoot).at(F64(i) / 20.0)))
  min(stems.map(point => (point - place).length()).min() else clearance, clearance)
}
