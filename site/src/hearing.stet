// The rules about forks and cuts, for the cues that the page really plays. Those have the pears'
// bells as well as the score's notes, and name a shoot only by its id. None of this is run.
import ./fruit { bears_pear }
import ./garden { Garden }
import ./growth { light_under }
import ./performance { Cue, comes_from, cues }
import ./score { Note, loop_ticks, reaches_fork, reaches_tip, score }
import ./tree { Bud, Shoot }

// Nothing of a shoot is heard until every cue of the wood that carries it has been.
pub proof fn carriers_are_heard_first(garden: Garden, lower: Shoot, upper: Shoot) {
  require garden.tree.shoots.has(lower) and garden.tree.shoots.has(upper)
  require upper.is_in_branch(lower) and upper != lower and cues(garden) returns _
  claim every early in cues(garden) {
    every late in cues(garden) {
      if early.tone.shoot == lower.id and late.tone.shoot == upper.id { early.tick < late.tick }
    }
  }

  // Each plays only under the pulse, which leaves the lower before it gets to the upper.
  plays_under_the_pulse(garden, lower)
  plays_under_the_pulse(garden, upper)
  prove reaches_tip(lower, garden.motif) <= reaches_fork(upper, garden.motif)
}

// A shoot's cues all start while the pulse is running along it.
pub proof fn plays_under_the_pulse(garden: Garden, shoot: Shoot) {
  require garden.tree.shoots.has(shoot) and cues(garden) returns _
  claim every cue in cues(garden) {
    if cue.tone.shoot == shoot.id {
      reaches_fork(shoot, garden.motif) <= cue.tick < reaches_tip(shoot, garden.motif)
    }
  }

  prove every note in score(garden.tree, garden.motif) {
    note.shoot.id != shoot.id or note.shoot == shoot
  }
}

// The same shoot sounds the same pitch, on the same instrument and at the same time.
spec fn has_like(played: [Cue], cue: Cue) -> Bool {
  any other in played {
    other.tick == cue.tick
      and other.tone.shoot == cue.tone.shoot
      and other.tone.timbre == cue.tone.timbre
      and identical(other.tone.hertz, cue.tone.hertz)
  }
}

// After a cut, no cue of the shoots that it hushed is played, and every other cue still is.
pub proof fn a_cut_silences_only_its_branch(garden: Garden, pruned: Garden, base: Shoot) {
  require not base.is_trunk() and pruned == garden.after_cut(base)
  require cues(garden) returns _ and cues(pruned) returns _

  spec hushed = garden.tree.branch_ids(base)
  claim every cue in cues(pruned) { not hushed.has(cue.tone.shoot) }
  claim every cue in cues(garden) { hushed.has(cue.tone.shoot) or has_like(cues(pruned), cue) }

  score.cut_silences_only_its_branch(garden.tree, pruned.tree, base, garden.motif)
  prove every cue in cues(garden) { hushed.has(cue.tone.shoot) or has_like(cues(pruned), cue) } by {
    prove every note in score(garden.tree, garden.motif) {
      if comes_from(cue, note, garden) and not note.shoot.is_in_branch(base) {
        has_like(cues(pruned), cue)
      }
    } by {
      prove score(pruned.tree, pruned.motif).has(note)
      prove light_under(pruned.tree.shoots, note.shoot.tip())
        >= light_under(garden.tree.shoots, note.shoot.tip())
      is_played(cue, note, pruned)
    }
  }
}

// The only sound that a cut can add is the bell of a pear that it has let the light get to.
pub proof fn a_cut_adds_only_bells(garden: Garden, pruned: Garden, base: Shoot) {
  require not base.is_trunk() and pruned == garden.after_cut(base)
  require cues(garden) returns _ and cues(pruned) returns _
  claim every cue in cues(pruned) {
    has_like(cues(garden), cue) or is_new_bell(cue, garden, pruned)
  }

  score.cut_silences_only_its_branch(garden.tree, pruned.tree, base, garden.motif)
  prove every cue in cues(pruned) {
    has_like(cues(garden), cue) or is_new_bell(cue, garden, pruned)
  } by {
    prove every note in score(pruned.tree, pruned.motif) {
      if comes_from(cue, note, pruned) and not is_new_bell(cue, garden, pruned) {
        has_like(cues(garden), cue)
      }
    } by {
      is_played(cue, note, garden)
    }
  }
}

spec fn is_new_bell(cue: Cue, garden: Garden, pruned: Garden) -> Bool {
  cue.tone.timbre == :bell and any shoot in pruned.tree.shoots {
    shoot.id == cue.tone.shoot and bears_pear(pruned, shoot) and not bears_pear(garden, shoot)
  }
}

proof fn is_played(cue: Cue, note: Note, garden: Garden) {
  require cues(garden) returns _
  require score(garden.tree, garden.motif).has(note) and comes_from(cue, note, garden)
  claim has_like(cues(garden), cue)
}

// Neither a notch nor its removal adds a cue, takes one away or changes the length of the loop.
pub proof fn a_notch_changes_no_note(garden: Garden, notched: Garden, bud: Bud) {
  require garden.after_notch(bud) succeeds and notched == garden.after_notch(bud)
  require cues(garden) returns _ and cues(notched) returns _
  claim every cue in cues(garden) { has_like(cues(notched), cue) }
  claim every cue in cues(notched) { has_like(cues(garden), cue) }
  claim loop_ticks(notched.tree, notched.motif) == loop_ticks(garden.tree, garden.motif)
}

// Every cue starts within its loop, so none of one year's falls in another year's turn.
pub proof fn a_loop_holds_its_cues(garden: Garden) {
  require cues(garden) returns _ and loop_ticks(garden.tree, garden.motif) returns _
  claim every cue in cues(garden) { 0 <= cue.tick < loop_ticks(garden.tree, garden.motif) }

  prove every shoot in garden.tree.shoots {
    every cue in cues(garden) {
      if cue.tone.shoot == shoot.id { 0 <= cue.tick < reaches_tip(shoot, garden.motif) }
    }
  } by {
    plays_under_the_pulse(garden, shoot)
  }
}
