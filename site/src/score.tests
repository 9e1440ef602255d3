import ./motif { first_motif }
import ./sketches { named, scramble, sketch, word }

// Each note of a shoot, as its start, its end and its degree.
fn played_by(name: Str, tree: Tree, motif: Motif) -> List<(Int, Int, Int)> {
  score(tree, motif)
    .filter(note => word(note.shoot) == name)
    .map(it => (it.start, it.end, it.degree))
}

test "a shoot plays the motif at the pitch of its wire and the speed of its slope" {
  tree = sketch("uu ur uL urR")
  expect played_by("u", tree, first_motif) == [(0, 2, 0), (2, 4, 3), (4, 6, 1), (6, 8, 2)]
  expect played_by("uu", tree, first_motif) == [(8, 10, 3), (10, 12, 6), (12, 14, 4), (14, 16, 5)]
  expect played_by("ur", tree, first_motif) == [(8, 11, 3), (11, 14, 6), (14, 17, 4), (17, 20, 5)]
  expect played_by("uL", tree, first_motif) == [(8, 12, 0), (12, 16, 3), (16, 20, 1), (20, 24, 2)]
  expect played_by("urR", tree, first_motif) == [(20, 24, 3), (24, 28, 6), (28, 32, 4), (32, 36, 5)]
  expect loop_ticks(tree, first_motif) == 42
}

test "a rest is silent, but takes its time" {
  motif = Motif { steps: [none, 2, none] }
  expect played_by("uR", sketch("uR"), motif) == [(10, 14, 2)]
}

test "every fork adds a voice for each extra way out of it" (choices: List<(u8, Heading)>) {
  tree = scramble(choices)
  expect voice_count(tree) == 1 + tree.shoots.sum(shoot => max(tree.child_count(shoot) - 1, 0))
}

// A slow model, which walks the pulses up the wall a tick at a time and knows nothing of routes.
// It gives each note as its start and the id of its shoot.
fn walk_pulses(tree: Tree, motif: Motif) -> List<(Int, Int)> {
  var pulses: List<(Shoot, Int)> = [(tree.shoots[0], 0)], heard = List<(Int, Int)>(), tick = 0
  while not pulses.is_empty() {
    var next = List<(Shoot, Int)>()
    for (shoot, age) in pulses {
      pace = if shoot.heading() == :up { 2 } else if shoot.heading().rise == 1 { 3 } else { 4 }
      if age % pace == 0 and motif.steps[age / pace] is not none { heard.push((tick, shoot.id)) }
      if age + 1 < pace * motif.steps.size {
        next.push((shoot, age + 1))
      } else {
        next.extend(tree.shoots.filter(it => it.fork() == shoot.tip()).map(it => (it, 0)))
      }
    }

    pulses = next
    tick += 1
  }

  heard.sorted()
}

test "the score is what the pulses meet on their way" (choices: List<(u8, Heading)>, motif: Motif) {
  tree = scramble(choices)
  notes = score(tree, motif)
  expect notes.map(note => (note.start, note.shoot.id)).sorted() == walk_pulses(tree, motif)
  expect notes.all(note => note.end < loop_ticks(tree, motif))
}
