// What the tree plays in one loop. A pulse leaves the ground at tick 0, and each shoot plays the
// motif once while the pulse runs along it.
import ./motif { Motif }
import ./tree { Shoot, Tree }
import ./tuning { degree_of_wire }
import ./wall { Heading }

// The silence between one loop's last note and the next pulse.
const ticks_of_breath = 6

pub data Note { shoot: Shoot, step: Int, degree: Int, start: Int, end: Int }

// How long a pulse takes to run the whole of a route.
fn ticks_along(route: [Heading], motif: Motif) -> Int {
  route.sum(heading => heading.slope.ticks_per_step * motif.steps.size)
}

pub fn reaches_fork(shoot: Shoot, motif: Motif) -> Int { ticks_along(shoot.route_to_fork(), motif) }
pub fn reaches_tip(shoot: Shoot, motif: Motif) -> Int { ticks_along(shoot.route, motif) }

fn note_at(shoot: Shoot, motif: Motif, step: Int) -> Note? {
  degree = degree_of_wire(shoot.tip().wire) + try motif.steps[step]
  ticks = shoot.heading().slope.ticks_per_step
  start = reaches_fork(shoot, motif) + step * ticks
  Note { shoot, step, degree, start, end: start + ticks }
}

// One shoot's statement of the motif.
pub fn phrase(shoot: Shoot, motif: Motif) -> List<Note> {
  claim not result.is_empty()
  claim every note in result {
    note.shoot == shoot
      and reaches_fork(shoot, motif) <= note.start < note.end <= reaches_tip(shoot, motif)
  }

  // It has every step but the rests, once each, at the pitch of its wire and the pace of its slope.
  claim result.size == motif.steps.count(step => step is not none)
  claim every step, above_wire in motif.steps {
    if above_wire is some(degree) {
      any note in result {
        note.degree == degree_of_wire(shoot.tip().wire) + degree
          and note.start == reaches_fork(shoot, motif) + step * shoot.heading().slope.ticks_per_step
      }
    }
  }

  var notes = List<Note>()
  for step in 0..motif.steps.size {
    if note_at(shoot, motif, step) is some(note) { notes.push(note) }
  }

  notes
}

pub fn score(tree: Tree, motif: Motif) -> List<Note> {
  // No branch sounds before the pulse reaches its fork.
  claim every note in result { note.start >= reaches_fork(note.shoot, motif) }

  // Every shoot on the tree sounds, and nothing else does.
  claim every note in result { tree.shoots.has(note.shoot) }
  claim every shoot in tree.shoots {
    any note in result { note.shoot == shoot }
  }

  tree.shoots.flat_map(shoot => phrase(shoot, motif))
}

pub fn loop_ticks(tree: Tree, motif: Motif) -> Int {
  // The pulse gets to every tip before the loop ends.
  claim every shoot in tree.shoots { reaches_tip(shoot, motif) < result }

  (tree.shoots.map(shoot => reaches_tip(shoot, motif)).max() else 0) + ticks_of_breath
}

// A voice runs from the ground to a tip, so each way out of a fork after the first adds one.
pub fn voice_count(tree: Tree) -> Int { tree.shoots.count(shoot => tree.child_count(shoot) == 0) }

// The rule about forks as a listener would put it: a shoot is never heard until all the wood that
// carries it has finished playing.
pub proof fn carriers_play_first(lower: Shoot, upper: Shoot, motif: Motif) {
  require upper.is_in_branch(lower) and upper.route != lower.route
  claim every early in phrase(lower, motif) {
    every late in phrase(upper, motif) { early.end <= late.start }
  }
}

// A cut takes the notes of that branch. Every other note stays, at the same pitch and time.
pub proof fn cut_silences_only_its_branch(before: Tree, after: Tree, base: Shoot, motif: Motif) {
  require after.shoots == before.shoots.filter(shoot => not shoot.is_in_branch(base))
  claim score(after, motif) == outside_branch(score(before, motif), base)

  cut_commutes(before.shoots, base, motif)
}

spec fn outside_branch(notes: [Note], base: Shoot) -> [Note] {
  notes.filter(note => not note.shoot.is_in_branch(base))
}

// Leaving out a branch's shoots comes to the same as leaving out its notes.
proof fn cut_commutes(shoots: [Shoot], base: Shoot, motif: Motif) {
  claim shoots.filter(shoot => not shoot.is_in_branch(base)).flat_map(shoot => phrase(shoot, motif))
    == outside_branch(shoots.flat_map(shoot => phrase(shoot, motif)), base)

  if shoots.size > 0 {
    cut_commutes(shoots[..shoots.size - 1], base, motif)
    last = shoots[shoots.size - 1]
    prove outside_branch(phrase(last, motif), base)
      == if last.is_in_branch(base) { [] } else { phrase(last, motif) }
  }
}
