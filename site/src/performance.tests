import ./motif { Motif }
import ./sketches { named, scramble, sketch }
import ./wall { Heading }

fn first_tone(name: Str, garden: Garden) -> Tone {
  id = named(garden.tree, name).id
  cues(garden).first_where(cue => cue.tone.shoot == id)?.tone else panic("every shoot sounds")
}

test "a shoot's slope picks its instrument, and it's heard on its own side" {
  garden = Garden { tree: sketch("uL ur") }
  tones = ["u", "uL", "ur"].map(name => first_tone(name, garden))
  expect tones.map(tone => tone.timbre) == [:harp, :reed, :marimba]
  expect tones.map(tone => tone.pan.round_to(2)) == [0.0, -0.17, 0.17]
  expect tones.map(tone => tone.hertz.round()) == [147.0, 147.0, 220.0]
}

test "a shaded shoot is quieter" {
  expect first_tone("u", Garden {}).loudness == 1.0
  expect first_tone("u", Garden { tree: sketch("uu uuu") }).loudness.is_near(0.82, 0.001)
}

test "a pear rings once, with its shoot's first note" {
  garden = Garden { tree: sketch("uL"), year: 3, motif: Motif { steps: [none, 3, 0] } }
  bells = cues(garden).filter(cue => cue.tone.timbre == :bell)
  expect bells.map(cue => (cue.tick, cue.tone.hertz)) == [(10, 440.0)]
}

// Each cue as its tick, its shoot, its timbre and its pan.
fn placings(played: [Cue]) -> List<(Int, Int, Timbre, F64)> {
  played.map(cue => (cue.tick, cue.tone.shoot, cue.tone.timbre, cue.tone.pan))
}

test "after a cut, each other note and bell is played once, on the same side and no quieter" (
  choices: List<(u8, Heading)>,
  pick: u8,
  motif: Motif,
) {
  garden = Garden { tree: scramble(choices), year: 3, motif }
  base = garden.tree.shoots[Int(pick) % garden.tree.shoots.size]
  pruned = garden.after_cut(base) catch _ { return }
  before = cues(garden).filter(cue => pruned.tree.shoot(cue.tone.shoot) is not none)
  rang = before.filter(cue => cue.tone.timbre == :bell).map(cue => cue.tone.shoot)
  after = cues(pruned).filter(cue => cue.tone.timbre != :bell or rang.has(cue.tone.shoot))
  expect placings(after) == placings(before)
  for i, cue in after { expect cue.tone.loudness >= before[i].tone.loudness > 0.0 }
}

test "a cut that lets the light in ripens a pear below it, which then rings" {
  shaded = Garden { tree: sketch("uL uu uuu uuuu uuuuu uul"), year: 3 }
  pruned = shaded.after_cut(named(shaded.tree, "uul"))
  bells = [shaded, pruned].map(garden => cues(garden).filter(cue => cue.tone.timbre == :bell))
  expect bells[0].is_empty() and bells[1].map(cue => (cue.tick, cue.tone.shoot)) == [(8, 1)]
}
