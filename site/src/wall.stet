// The wall that the tree is trained on. It has level wires, and a row of pegs along each wire.

pub const wire_count = 6

// How many pegs each wire has on either side of its middle one.
pub const reach = 5

pub const peg_count = wire_count * (2 * reach + 1)

// Columns count from the middle of the wall, and wires from the ground, which is wire 0.
pub data Peg { column: Int, wire: Int }

pub fn Peg.is_on_wall(self) -> Bool { -reach <= @column <= reach and 1 <= @wire <= wire_count }

// Sap runs faster in steeper wood. A tick is the music's smallest unit of time.
pub table Slope | ticks_per_step: Int | label: Str | pace: Str {
  upright       | 2                   | "Upright"  | "quick"
  slanting      | 3                   | "Slanting" | "walking"
  level         | 4                   | "Level"    | "slow"
}

// The ways from one peg to the next, in order from left to right.
pub table Heading | across: Int | rise: Int | slope: Slope | letter: Str | label: Str {
  left            | -1          | 0         | :level       | "L"         | "level to the left"
  up_left         | -1          | 1         | :slanting    | "l"         | "slanting to the left"
  up              | 0           | 1         | :upright     | "u"         | "upright"
  up_right        | 1           | 1         | :slanting    | "r"         | "slanting to the right"
  right           | 1           | 0         | :level       | "R"         | "level to the right"
}

pub fn Heading.from_letter(letter: u8) -> Heading? {
  Heading.all.first_where(it => it.letter.has(letter))
}

pub fn Peg.toward(self, heading: Heading) -> Peg {
  Peg { column: @column + heading.across, wire: @wire + heading.rise }
}

// Where a route ends, if it starts at the foot of the tree.
pub fn end_of(route: [Heading]) -> Peg {
  Peg { column: route.sum(heading => heading.across), wire: route.sum(heading => heading.rise) }
}

expect end_of([:up, :up_left, :left, :up]) == Peg { column: -2, wire: 3 }
expect not end_of([]).is_on_wall()
