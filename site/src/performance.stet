// How each note of the score is played.
import ./fruit { has_pear }
import ./garden { Garden }
import ./growth { light_at }
import ./score { Note, reaches_fork, score }
import ./synth { Timbre }
import ./wall { Slope, reach }

// `shoot` is the id of the shoot that plays it, and `pan` runs from -1 on the left to 1.
pub data Tone { shoot: Int, timbre: Timbre, hertz: F64, loudness: F64, pan: F64 }

pub data Cue { tick: Int, tone: Tone }

pub table timbre_of(slope: Slope) -> Timbre {
  :upright  => :harp
  :slanting => :marimba
  :level    => :reed
}

pub fn cues(garden: Garden) -> List<Cue> {
  // Whatever is played comes from a shoot on the tree, once the pulse has reached its fork.
  claim every cue in result {
    any shoot in garden.tree.shoots {
      shoot.id == cue.tone.shoot and cue.tick >= reaches_fork(shoot, garden.motif)
    }
  }

  notes = score(garden.tree, garden.motif)
  notes.flat_map(note => tones_of(note, garden, notes).map(tone => Cue { tick: note.start, tone }))
}

// A pear rings with the first note of its shoot, an octave higher.
fn tones_of(note: Note, garden: Garden, notes: [Note]) -> List<Tone> {
  tone = tone_of(note, garden, notes)
  is_first = garden.motif.steps[..note.step].all(step => step is none)
  if not (is_first and has_pear(garden, note.shoot)) { return [tone] }
  [tone, Tone { ..tone, timbre: :bell, hertz: tone.hertz * 2.0 }]
}

// A shoot in the shade is quieter, and so is one that plays in a crowd. So a cut can only make the
// voices that are left louder.
fn tone_of(note: Note, garden: Garden, notes: [Note]) -> Tone {
  light = F64(light_at(garden.tree, note.shoot.tip())) / 100.0
  crowd = F64(notes.count(other => other.start <= note.start < other.end))

  // The ear is keener for high notes.
  keenness = 1.0 + F64(note.degree) / 16.0
  Tone {
    shoot: note.shoot.id,
    timbre: timbre_of(note.shoot.heading().slope),
    hertz: garden.variety.hertz(note.degree),
    loudness: (0.4 + 0.6 * light) / crowd.pow(0.4) / keenness,
    pan: 0.85 * F64(note.shoot.tip().column) / F64(reach),
  }
}
