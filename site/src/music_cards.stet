// The cards that change the motif, the scale and the tempo.
import icons { Icon }
import ./garden { Garden, Tempo }
import ./gardener
import ./motif { Degree, Motif, top_degree }
import ./player
import ./tuning { Variety }

live tune = gardener.garden.motif

fn set_motif(proposed: Motif?) {
  if proposed is some(accepted) {
    gardener.change_to(Garden { ..gardener.garden, motif: accepted })
  }
}

fn set_step(step: Int, note: Degree?) {
  set_motif(@tune.with_step(step, note))
  if note is some(degree) { player.try_note(degree) }
}

pub view MotifCard() {
  <section aria-label="Motif">
    <header>
      <h2>"Motif"</h2>
      <button
        class="ghost icon small"
        aria-label="Shorten the motif"
        disabled={@tune.shorter() is none}
        on.click={set_motif(@tune.shorter())}
      >
        <Icon name={icons.minus}/>
      </button>
      <button
        class="ghost icon small"
        aria-label="Lengthen the motif"
        disabled={@tune.longer() is none}
        on.click={set_motif(@tune.longer())}
      >
        <Icon name={icons.plus}/>
      </button>
    </header>
    <div class="motif">
      <div class="letters" aria-hidden="true">
        for degree in reverse 0..=top_degree {
          <span>{gardener.garden.variety.letter(degree)}</span>
        }
        <span>"rest"</span>
      </div>
      for step in 0..@tune.steps.size {
        <div role="radiogroup" aria-label="Step {step + 1}">
          for degree in reverse 0..=top_degree {
            <NoteChoice step={step} note={Degree.of(degree)}/>
          }
          <NoteChoice step={step} note={none}/>
        </div>
      }
    </div>
  </section>
}

view NoteChoice(step: Int, note: Degree?) {
  live name = match note {
    none => "rest"
    some(motif.top_degree) => "high {gardener.garden.variety.letter(top_degree)}"
    some(degree) => gardener.garden.variety.letter(degree)
  }

  <input
    type="radio"
    name="step-{step}"
    class.rest={note is none}
    aria-label="Step {step + 1}, {@name}"
    checked={@tune.steps[step] == note}
    disabled={@tune.with_step(step, note) is none}
    on.change={set_step(step, note)}
  />
}

pub view SoundCard() {
  <section aria-label="Variety and tempo">
    <header>
      <h2>"Variety"</h2>
      <span class="muted">"{gardener.garden.variety.mood} scale"</span>
    </header>
    <div class="segmented" role="group" aria-label="Variety">
      for variety in Variety.all {
        <button
          aria-pressed={variety == gardener.garden.variety}
          on.click={gardener.change_to(Garden { ..gardener.garden, variety })}
        >
          {variety.label}
        </button>
      }
    </div>
    <h2>"Tempo"</h2>
    <div class="segmented" role="group" aria-label="Tempo">
      for tempo in Tempo.all {
        <button
          aria-pressed={tempo == gardener.garden.tempo}
          on.click={gardener.change_to(Garden { ..gardener.garden, tempo })}
        >
          {tempo.label}
        </button>
      }
    </div>
  </section>
}
