// The layer of the picture that the gardener touches.
import ./gardener
import ./geometry { height, width }
import ./limbs { Limb }
import ./navigation { shoot_after }
import ./wording { name_of }

pub view Handles(limbs: [Limb]) {
  live chosen_id = gardener.chosen?.id

  <svg
    id="tree"
    viewBox="0 0 {width} {height}"
    preserveAspectRatio="xMidYMax meet"
    role="listbox"
    aria-label="The tree's shoots"
    aria-activedescendant={@chosen_id.map(option_id)}
    tabindex="0"
    on.pointerdown={if event.target_is_self { gardener.choose(none) }}
    on.keydown={move_choice(event)}
  >
    for limb in limbs {
      <g
        id={option_id(limb.id)}
        class="shoot"
        role="option"
        aria-label={name_of(limb.shoot)}
        aria-selected={@chosen_id == limb.id}
        on.pointerdown={gardener.choose(limb.id)}
        on.click={gardener.choose(limb.id)}
      >
        <path class="outline" d={limb.outline()}/>
        <path class="grip" d={grip(limb)}/>
      </g>
    }
  </svg>
}

fn option_id(id: Int) -> HtmlName { "shoot-{id}" }

// This starts a little way from the fork, where several shoots crowd together.
fn grip(limb: Limb) -> Text {
  "M {[0.25, 0.5, 0.75, 1.0].map(t => limb.curve.at(t).coordinates()).join(" L ")}"
}

fn move_choice(event: KeyEvent) {
  if event.alt or event.ctrl or event.meta { return }
  shoot = shoot_after(event.key, gardener.chosen, gardener.garden.tree) else return
  event.prevent_default()
  gardener.choose(shoot.id)
}
