// Where things are in the picture, in the units of its viewBox.
import ./wall { Peg }

pub const width = 1120.0
pub const height = 690.0
pub const ground = 630.0
pub const peg_gap = 90.0

// The y axis points down.
pub data Point { x: F64 = 0.0, y: F64 = 0.0 }
pub Point is vector

pub fn Point.length(self) -> F64 { @x.hypot(@y) }
pub fn Point.degrees(self) -> F64 { @y.atan2(@x).to_degrees() }
pub fn Point.unit(self) -> Point { self / @length() }
pub fn Point.dot(self, other: Point) -> F64 { @x * other.x + @y * other.y }
pub fn Point.sideways(self) -> Point { Point { x: -@y, y: @x } }
pub fn Point.coordinates(self) -> Text { "{@x.to_fixed(1)} {@y.to_fixed(1)}" }

pub fn wire_y(wire: Int) -> F64 { ground - F64(wire) * peg_gap }

pub fn point_of(peg: Peg) -> Point {
  Point { x: width / 2.0 + F64(peg.column) * peg_gap, y: wire_y(peg.wire) }
}

// A cubic Bézier curve.
pub data Curve { from: Point, leaving: Point, arriving: Point, to: Point }

// `t` runs from 0 at the curve's start to 1 at its end.
pub fn Curve.at(self, t: F64) -> Point {
  rest = 1.0 - t
  @from * (rest * rest * rest)
    + @leaving * (3.0 * rest * rest * t)
    + @arriving * (3.0 * rest * t * t)
    + @to * (t * t * t)
}

pub fn Curve.direction_at(self, t: F64) -> Point { (@at(t + 0.01) - @at(t - 0.01)).unit() }

pub fn Curve.path(self) -> Text {
  "M {@from.coordinates()} C {@leaving.coordinates()} {@arriving.coordinates()} {@to.coordinates()}"
}

// A number from -1 to 1 that looks random, but is always the same for the same arguments.
pub fn wobble(seed: Int, salt: Int) -> F64 {
  ((F64(seed) * 12.9898 + F64(salt) * 78.233).sin_full_range() * 43758.5453).floor_mod(2.0) - 1.0
}

expect point_of(Peg { column: -1, wire: 2 }) == Point { x: 470.0, y: 450.0 }

// Where the pointer is in the picture, which is scaled to fit its element, and stands on the middle
// of that element's lower edge.
pub fn point_under(event: PointerEvent) -> Point {
  scale = min(event.width / width, event.height / height)
  Point {
    x: width / 2.0 + (event.x - event.width / 2.0) / scale,
    y: height + (event.y - event.height) / scale,
  }
}

test "the pointer is found in an element that's wider or taller than the picture" {
  wide = PointerEvent { x: 270.0, y: 45.0, width: 1000.0, height: 345.0 }
  tall = PointerEvent { x: 50.0, y: 200.0, width: 560.0, height: 500.0 }
  expect [wide, tall].all(event => point_under(event) == Point { x: 100.0, y: 90.0 })
}
