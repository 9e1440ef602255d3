// The layer of the picture that the gardener touches. It draws the zones that touch.stet describes,
// the rings and the shears, and passes each event on.
import ./drag
import ./gardener
import ./geometry { Point, height, width }
import ./limbs { Limb, curve_of }
import ./navigation { shoot_after }
import ./player
import ./pointer
import ./preview
import ./rings { ring_line, ring_radius, tip_after_tie }
import ./shears { cut_mark, shears_line, shears_radius }
import ./touch { Zone, grip_line, phone_reach, usual_reach }
import ./tree { Shoot }
import ./wording { name_of }

pub view Handles(limbs: [Limb]) {
  live chosen_id = gardener.chosen?.id

  <svg
    id="tree"
    class.dragging={drag.is_pulling}
    style.--phone-grip-reach="{phone_reach.grip}px"
    style.--phone-ring-reach="{phone_reach.ring}px"
    viewBox="0 0 {width} {height}"
    preserveAspectRatio="xMidYMax meet"
    role="listbox"
    aria-label="The tree's shoots"
    aria-activedescendant={@chosen_id.map(option_id)}
    aria-readonly={player.is_playing_life}
    tabindex="0"
    on.pointerdown={pointer.press(event, limbs)}
    on.pointerover={pointer.point(event, limbs)}
    on.pointermove={
      pointer.point(event, limbs)
      drag.pull(event)
    }
    on.pointerup={drag.let_go(event)}
    on.pointercancel={drag.abandon()}
    on.keydown={press_key(event)}
    on.keydown.escape={drag.abandon()}
  >
    for limb in limbs {
      <g
        id={option_id(limb.id)}
        class="shoot"
        class.pointed={pointer.pointed == :wood(limb.shoot)}
        role="option"
        aria-label={name_of(limb.shoot)}
        aria-selected={@chosen_id == limb.id}
        // A screen reader presses the option itself, and means this shoot even where another
        // crosses it.
        on.pointerdown={if event.target_is_self { drag.grab(limb.shoot, event) }}
      >
        <path class="outline" d={limb.outline()}/>
        <path
          class="grip"
          data-zone={Zone.grip.name}
          d={grip_line(limb)}
          stroke-width={2.0 * usual_reach.grip}
        />
      </g>
    }
    // The card beside the picture has the same controls, for keys and screen readers.
    <g aria-hidden="true">
      if gardener.chosen is some(shoot) {
        <Rings shoot={shoot}/>
        if pointer.shears is some(place) { <Shears shoot={shoot} place={place}/> }
      }
    </g>
  </svg>
}

fn option_id(id: Int) -> HtmlName { "shoot-{id}" }

fn press_key(event: KeyEvent) {
  if event.alt or event.ctrl or event.meta { return }
  shoot = shoot_after(event.key, gardener.chosen, gardener.garden.tree) else return
  event.prevent_default()
  gardener.choose(shoot.id)
}

view Rings(shoot: Shoot) {
  for ring in pointer.rings {
    <g
      class="ring"
      class.pointed={pointer.pointed == :ring(ring.heading)}
      data-zone={Zone.ring.name}
      role="presentation"
      transform="translate({ring.center.coordinates()})"
      on.click={if pointer.had_press(:ring(ring.heading)) { gardener.tie(ring.heading) }}
    >
      <circle class="reach" r={usual_reach.ring}/>
      <circle r={ring_radius} stroke-width={ring_line}/>
    </g>
  }

  // A shoot that's pulled to a peg with no ring gets a cross there.
  if preview.move is some(:tie(heading)) and heading != shoot.heading() {
    if not pointer.rings.any(ring => ring.heading == heading) {
      <path
        class="cross"
        transform="translate({tip_after_tie(shoot, heading).coordinates()})"
        d="M -11 -11 L 11 11 M -11 11 L 11 -11"
      />
    }
  }
}

view Shears(shoot: Shoot, place: Point) {
  live mark = cut_mark(curve_of(shoot))

  <path
    class="cut-mark"
    d="M {(@mark + (@mark - place) * 0.3).coordinates()} L {place.coordinates()}"
  />
  <g
    class="shears"
    data-zone={Zone.shears.name}
    role="presentation"
    transform="translate({place.coordinates()})"
    on.pointerenter={preview.consider(:cut)}
    on.pointerleave={preview.cancel()}
    on.click={
      preview.cancel()
      if pointer.had_press(:shears) { gardener.prune() }
    }
  >
    <circle r={shears_radius} stroke-width={shears_line}/>
    <path d="M -4 -4 L 9 9 M -4 4 L 9 -9 M -3 -6.5 a 3.4 3.4 0 1 0 0 0.1 M -3 6.5 a 3.4 3.4 0 1 0 0 0.1"/>
  </g>
}
