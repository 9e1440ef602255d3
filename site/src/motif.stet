// The short tune that every shoot repeats.

pub const fewest_steps = 3
pub const most_steps = 6
pub const top_degree = 5

// How many notes of the scale a step is above its shoot's wire.
pub type Degree = Int where 0 <= it <= top_degree

// A step that's none is a rest.
pub data Motif { steps: List<Degree?> }
  where fewest_steps <= steps.size <= most_steps and steps.any(step => step is not none)

pub const first_motif = Motif { steps: [0, 3, 1, 2] }

// This is none if the steps are too few or too many, or are all rests.
pub fn Motif.from(steps: [Degree?]) -> Motif? {
  if not fewest_steps <= steps.size <= most_steps { return none }
  if steps.all(step => step is none) { return none }
  Motif { steps }
}

pub fn Motif.with_step(self, step: Int, note: Degree?) -> Motif? {
  var steps = copy @steps
  steps[step] = note
  Motif.from(steps)
}

pub fn Motif.longer(self) -> Motif? { Motif.from(@steps + [some(0)]) }
pub fn Motif.shorter(self) -> Motif? { Motif.from(@steps[..@steps.size - 1]) }

test "a note can be moved or made a rest, but the last one stays" {
  expect first_motif.with_step(1, 5) == Motif { steps: [0, 5, 1, 2] }
  expect first_motif.with_step(1, none) == Motif { steps: [0, none, 1, 2] }
  expect Motif { steps: [none, 4, none] }.with_step(1, none) is none
}

test "a motif has three to six steps, and can't be shortened to silence" {
  expect first_motif.shorter() == Motif { steps: [0, 3, 1] }
  expect first_motif.shorter()?.shorter() is none
  expect first_motif.longer()?.longer() == Motif { steps: [0, 3, 1, 2, 0, 0] }
  expect first_motif.longer()?.longer()?.longer() is none
  expect Motif { steps: [none, none, none, 1] }.shorter() is none
}
