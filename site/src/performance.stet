// How each note of the score is played.
import ./fruit { bears_pear, has_pear }
import ./garden { Garden }
import ./growth { light_at }
import ./score { Note, reaches_fork, score }
import ./synth { Timbre }
import ./wall { Slope, reach }

// `shoot` is the id of the shoot that plays it, and `pan` runs from -1 on the left to 1.
pub data Tone { shoot: Int, timbre: Timbre, hertz: F64, loudness: F64, pan: F64 }

pub data Cue { tick: Int, tone: Tone }

pub table timbre_of(slope: Slope) -> Timbre {
  :upright  => :harp
  :slanting => :marimba
  :level    => :reed
}

pub fn cues(garden: Garden) -> List<Cue> {
  // Whatever is played comes from a shoot on the tree, once the pulse has reached its fork.
  claim every cue in result {
    any shoot in garden.tree.shoots {
      shoot.id == cue.tone.shoot and cue.tick >= reaches_fork(shoot, garden.motif)
    }
  }

  // Every note of the score is played, every pear rings, and there's no other sound.
  claim every note in score(garden.tree, garden.motif) {
    (any cue in result { plays(cue, note, garden) })
      and (not has_bell(note, garden) or any cue in result { rings(cue, note, garden) })
  }

  claim every cue in result {
    any note in score(garden.tree, garden.motif) { comes_from(cue, note, garden) }
  }

  // Nor is anything played twice.
  claim result.size
    == score(garden.tree, garden.motif).sum(note => if has_bell(note, garden) { 2 } else { 1 })

  notes = score(garden.tree, garden.motif)
  notes.flat_map(note => cues_of(note, garden, notes))
}

// The cue is this note, on its shoot's own instrument.
pub spec fn plays(cue: Cue, note: Note, garden: Garden) -> Bool {
  cue.tick == note.start
    and cue.tone.shoot == note.shoot.id
    and cue.tone.timbre == timbre_of(note.shoot.heading().slope)
    and identical(cue.tone.hertz, garden.variety.hertz(note.degree))
}

// The cue is the bell that goes with this note.
pub spec fn rings(cue: Cue, note: Note, garden: Garden) -> Bool {
  cue.tick == note.start
    and cue.tone.shoot == note.shoot.id
    and cue.tone.timbre == :bell
    and identical(cue.tone.hertz, garden.variety.hertz(note.degree) * 2.0)
}

pub spec fn comes_from(cue: Cue, note: Note, garden: Garden) -> Bool {
  plays(cue, note, garden) or has_bell(note, garden) and rings(cue, note, garden)
}

pub spec fn has_bell(note: Note, garden: Garden) -> Bool {
  bears_pear(garden, note.shoot)
    and every i, step in garden.motif.steps { i >= note.step or step is none }
}

// A pear rings with the first note of its shoot, an octave higher.
fn cues_of(note: Note, garden: Garden, notes: [Note]) -> List<Cue> {
  claim result.size == if has_bell(note, garden) { 2 } else { 1 }
  claim plays(result[0], note, garden) and (result.size == 1 or rings(result[1], note, garden))
  claim every cue in result { comes_from(cue, note, garden) }

  cue = Cue { tick: note.start, tone: tone_of(note, garden, notes) }
  is_first = garden.motif.steps[..note.step].all(step => step is none)
  if not (is_first and has_pear(garden, note.shoot)) { return [cue] }
  [cue, Cue { ..cue, tone: Tone { ..cue.tone, timbre: :bell, hertz: cue.tone.hertz * 2.0 } }]
}

// A shoot in the shade is quieter, and so is one that plays in a crowd. So a cut can only make the
// voices that are left louder.
fn tone_of(note: Note, garden: Garden, notes: [Note]) -> Tone {
  light = F64(light_at(garden.tree, note.shoot.tip())) / 100.0
  crowd = F64(notes.count(other => other.start <= note.start < other.end))

  // The ear is keener for high notes.
  keenness = 1.0 + F64(note.degree) / 16.0
  Tone {
    shoot: note.shoot.id,
    timbre: timbre_of(note.shoot.heading().slope),
    hertz: garden.variety.hertz(note.degree),
    loudness: (0.4 + 0.6 * light) / crowd.pow(0.4) / keenness,
    pan: 0.85 * F64(note.shoot.tip().column) / F64(reach),
  }
}
