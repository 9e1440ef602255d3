// The layer of the picture that the gardener touches.
import browser
import ./drag
import ./gardener
import ./geometry { Point, height, point_of, point_under, width }
import ./limbs { Limb, curve_of }
import ./navigation { shoot_after }
import ./player
import ./preview
import ./shears { cut_mark, shears_place, shears_radius }
import ./touch { Button, Target, nearest_limb, target_at }
import ./tree { Shoot }
import ./wall { Heading }
import ./wording { name_of }

const ring_radius = 13.0
const ring_line = 2.5
const shears_line = 2.0

// What a press would go to, where the pointer last was on the picture.
var pointed: Target? = none

// What the latest press went to. A finger's click lands on whatever is there when it lifts, which
// its own press may have brought up, so a ring or the shears only act if they're this.
var pressed: Target? = none

live rings: List<Button> = gardener.chosen.map(shoot => rings_for(shoot)) else []

live shears: Button? = gardener.chosen.map(shoot => Button {
  target: :shears,
  center: shears_center(shoot),
  radius: shears_radius + shears_line / 2.0,
})

fn ring_center(shoot: Shoot, heading: Heading) -> Point { point_of(shoot.fork().toward(heading)) }

fn has_ring(shoot: Shoot, heading: Heading) -> Bool {
  heading != shoot.heading() and gardener.garden.can_tie(shoot, heading)
}

fn rings_for(shoot: Shoot) -> List<Button> {
  Heading.all.filter(heading => has_ring(shoot, heading)).map(heading => Button {
    target: :ring(heading),
    center: ring_center(shoot, heading),
    radius: ring_radius + ring_line / 2.0,
  })
}

// They keep clear of the woken buds both before the cut and after it, so that they stay still as
// the pointer comes and goes.
fn shears_center(shoot: Shoot) -> Point {
  woken_after = gardener.garden.after_cut(shoot).woken() catch _ { [] }
  shears_place(curve_of(shoot), gardener.woken + woken_after, gardener.notched)
}

// The handles overlap, so the one that the browser finds only shows what's in reach.
fn target_under(event: PointerEvent, limbs: [Limb]) -> Target? {
  if is_on(event, ".shears") {
    return target_at(point_under(event), limbs, [try @shears] + @rings)
  }

  if is_on(event, ".ring") { return target_at(point_under(event), limbs, @rings) }
  if is_on(event, ".grip") { return target_at(point_under(event), limbs, []) }
  if not event.target_is_self { return none }

  // No grip covers the foot of the trunk, or the very end of a tip.
  limb = nearest_limb(point_under(event), limbs)
  if limb.gap_to(point_under(event)) <= 0.0 { :wood(limb.shoot) } else { none }
}

fn is_on(event: PointerEvent, selector: Str) -> Bool {
  browser.event_of(event.handle)?.target?.as<Element>()?.closest(selector) is not none
}

fn press(event: PointerEvent, limbs: [Limb]) {
  @pressed = target_under(event, limbs)
  if @pressed is some(:wood(shoot)) { return drag.grab(shoot, event) }
  if event.target_is_self and not drag.is_holding { gardener.choose(none) }
}

fn press_key(event: KeyEvent) {
  if event.alt or event.ctrl or event.meta { return }
  shoot = shoot_after(event.key, gardener.chosen, gardener.garden.tree) else return
  event.prevent_default()
  gardener.choose(shoot.id)
}

pub view Handles(limbs: [Limb]) {
  live chosen_id = gardener.chosen?.id

  <svg
    id="tree"
    class.dragging={drag.is_pulling}
    viewBox="0 0 {width} {height}"
    preserveAspectRatio="xMidYMax meet"
    role="listbox"
    aria-label="The tree's shoots"
    aria-activedescendant={@chosen_id.map(option_id)}
    aria-readonly={player.is_playing_life}
    tabindex="0"
    on.pointerdown={press(event, limbs)}
    on.pointerover={@pointed = target_under(event, limbs)}
    on.pointermove={
      @pointed = target_under(event, limbs)
      drag.pull(event)
    }
    on.pointerup={drag.let_go(event)}
    on.pointercancel={drag.abandon()}
    on.keydown={press_key(event)}
    on.keydown.escape={drag.abandon()}
  >
    for limb in limbs {
      <g
        id={option_id(limb.id)}
        class="shoot"
        class.pointed={@pointed == :wood(limb.shoot)}
        role="option"
        aria-label={name_of(limb.shoot)}
        aria-selected={@chosen_id == limb.id}
        // A screen reader presses the option itself, and means this shoot even where another
        // crosses it.
        on.pointerdown={if event.target_is_self { drag.grab(limb.shoot, event) }}
      >
        <path class="outline" d={limb.outline()}/>
        <path class="grip" d={grip(limb)}/>
      </g>
    }
    // The card beside the picture has the same controls, for keys and screen readers.
    <g aria-hidden="true">
      if gardener.chosen is some(shoot) { <Rings shoot={shoot}/> }
      if limbs.first_where(limb => limb.id == @chosen_id) is some(limb) {
        if not limb.shoot.is_trunk() and not drag.is_holding and @shears is some(button) {
          <Shears limb={limb} place={button.center}/>
        }
      }
    </g>
  </svg>
}

fn option_id(id: Int) -> HtmlName { "shoot-{id}" }

// This starts a little way from the fork, where several shoots crowd together.
fn grip(limb: Limb) -> Text {
  "M {[0.25, 0.5, 0.75, 1.0].map(t => limb.curve.at(t).coordinates()).join(" L ")}"
}

// A ring on each peg that the shoot could be tied to, and a cross if it's pulled to another.
view Rings(shoot: Shoot) {
  for heading in Heading.all {
    if heading == shoot.heading() { continue }
    place = "translate({ring_center(shoot, heading).coordinates()})"
    if has_ring(shoot, heading) {
      <g
        class="ring"
        class.pointed={@pointed == :ring(heading)}
        role="presentation"
        transform={place}
        on.click={if @pressed == :ring(heading) { gardener.tie(heading) }}
      >
        <circle class="target" r="26"/>
        <circle r={ring_radius} stroke-width={ring_line}/>
      </g>
    } else if preview.move == :tie(heading) {
      <path class="cross" transform={place} d="M -11 -11 L 11 11 M -11 11 L 11 -11"/>
    }
  }
}

view Shears(limb: Limb, place: Point) {
  live mark = cut_mark(limb.curve)

  <path
    class="cut-mark"
    d="M {(@mark + (@mark - place) * 0.3).coordinates()} L {place.coordinates()}"
  />
  <g
    class="shears"
    role="presentation"
    transform="translate({place.coordinates()})"
    on.pointerenter={preview.consider(:cut)}
    on.pointerleave={preview.cancel()}
    on.click={
      preview.cancel()
      if @pressed == :shears { gardener.prune() }
    }
  >
    <circle r={shears_radius} stroke-width={shears_line}/>
    <path d="M -4 -4 L 9 9 M -4 4 L 9 -9 M -3 -6.5 a 3.4 3.4 0 1 0 0 0.1 M -3 6.5 a 3.4 3.4 0 1 0 0 0.1"/>
  </g>
}
