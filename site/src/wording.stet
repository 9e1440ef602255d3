// Names for things on the wall.
import ./tree { Shoot }
import ./tuning { wire_name }

// No two shoots have the same name, since each has its own peg.
pub fn name_of(shoot: Shoot) -> Text {
  tip = shoot.tip()
  place = match tip.column {
    0 => "middle"
    ..=-1 => "{-tip.column} left"
    else => "{tip.column} right"
  }

  "{shoot.heading().slope.label} shoot on {wire_name(tip.wire)}, {place}"
}
