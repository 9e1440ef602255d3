// The layer of the picture that the gardener touches.
import browser
import ./gardener
import ./geometry { height, point_of, point_under, width }
import ./limbs { Limb, heading_toward }
import ./navigation { shoot_after }
import ./player
import ./preview
import ./shears { cut_mark, shears_place, shears_radius }
import ./touch { nearest_limb }
import ./tree { Shoot }
import ./wall { Heading }
import ./wording { name_of }

// A press that moves fewer pixels than this is a click, and ties nothing.
const least_drag = 10.0

data Drag { pointer: Int, shoot: Shoot, start_x: F64, start_y: F64, has_moved: Bool = false }

var drag: Drag? = none

// The shoot that a press would take hold of.
var pointed: Shoot? = none

// A finger's click lands on whatever is there when it lifts, which its own press may have brought
// up. So a ring or the shears only act if the press began on them.
var is_button_pressed = false

// The grips overlap, so the one that the browser finds only shows that some wood is in reach.
fn shoot_under(event: PointerEvent, limbs: [Limb]) -> Shoot? {
  is_in_reach = is_on(event, ".grip")
  if not is_in_reach and not event.target_is_self { return none }
  point = point_under(event)
  limb = nearest_limb(point, limbs)
  if is_in_reach or limb.gap_to(point) <= 0.0 { limb.shoot } else { none }
}

fn is_on(event: PointerEvent, selector: Str) -> Bool {
  browser.event_of(event.handle)?.target?.as<Element>()?.closest(selector) is not none
}

fn press(event: PointerEvent, limbs: [Limb]) {
  @is_button_pressed = is_on(event, ".ring, .shears")
  if shoot_under(event, limbs) is some(shoot) { return grab(shoot, event) }
  if event.target_is_self and @drag is none { gardener.choose(none) }
}

fn grab(shoot: Shoot, event: PointerEvent) {
  if event.button != 0 or @drag is not none or player.is_playing_life { return }
  preview.cancel()
  gardener.choose(shoot.id)
  @drag = Drag { pointer: event.id, shoot, start_x: event.client_x, start_y: event.client_y }
}

fn pull(event: PointerEvent) {
  some(held) = edit @drag else return
  if held.pointer != event.id { return }
  distance = (event.client_x - held.start_x).hypot(event.client_y - held.start_y)
  if distance >= least_drag { held.has_moved = true }
  if held.has_moved {
    preview.consider(:tie(heading_toward(held.shoot, point_under(event))))
  }
}

fn let_go(event: PointerEvent) {
  if @drag?.pointer != event.id { return }
  if preview.move is some(:tie(heading)) { gardener.tie(heading) }
  abandon_drag()
}

fn abandon_drag() {
  @drag = none
  preview.cancel()
}

// A key or another finger may cut, tie or leave the shoot that's held.
task abandon_when_shoot_changes {
  restart on gardener.chosen

  if @drag is some(held) and held.shoot != gardener.chosen { abandon_drag() }
}

// A button that's let go in another window is never reported.
task abandon_on_blur {
  loop {
    await Window.wait_for(["blur"])
    abandon_drag()
  }
}

fn press_key(event: KeyEvent) {
  if event.alt or event.ctrl or event.meta { return }
  shoot = shoot_after(event.key, gardener.chosen, gardener.garden.tree) else return
  event.prevent_default()
  gardener.choose(shoot.id)
}

pub view Handles(limbs: [Limb]) {
  live chosen_id = gardener.chosen?.id

  <svg
    id="tree"
    class.dragging={@drag?.has_moved == true}
    viewBox="0 0 {width} {height}"
    preserveAspectRatio="xMidYMax meet"
    role="listbox"
    aria-label="The tree's shoots"
    aria-activedescendant={@chosen_id.map(option_id)}
    aria-readonly={player.is_playing_life}
    tabindex="0"
    on.pointerdown={press(event, limbs)}
    on.pointerover={@pointed = shoot_under(event, limbs)}
    on.pointermove={
      @pointed = shoot_under(event, limbs)
      pull(event)
    }
    on.pointerleave={@pointed = none}
    on.pointerup={let_go(event)}
    on.pointercancel={abandon_drag()}
    on.keydown={press_key(event)}
    on.keydown.escape={abandon_drag()}
  >
    for limb in limbs {
      <g
        id={option_id(limb.id)}
        class="shoot"
        class.pointed={@pointed == limb.shoot}
        role="option"
        aria-label={name_of(limb.shoot)}
        aria-selected={@chosen_id == limb.id}
        // A screen reader presses the option itself, and means this shoot even where another
        // crosses it.
        on.pointerdown={if event.target_is_self { grab(limb.shoot, event) }}
      >
        <path class="outline" d={limb.outline()}/>
        <path class="grip" d={grip(limb)}/>
      </g>
    }
    // The card beside the picture has the same controls, for keys and screen readers.
    <g aria-hidden="true">
      if gardener.chosen is some(shoot) { <Rings shoot={shoot}/> }
      if limbs.first_where(limb => limb.id == @chosen_id) is some(limb) {
        if not limb.shoot.is_trunk() and @drag is none { <Shears limb={limb}/> }
      }
    </g>
  </svg>
}

fn option_id(id: Int) -> HtmlName { "shoot-{id}" }

// This starts a little way from the fork, where several shoots crowd together.
fn grip(limb: Limb) -> Text {
  "M {[0.25, 0.5, 0.75, 1.0].map(t => limb.curve.at(t).coordinates()).join(" L ")}"
}

// A ring on each peg that the shoot could be tied to, and a cross if it's pulled to another.
view Rings(shoot: Shoot) {
  for heading in Heading.all {
    if heading == shoot.heading() { continue }
    place = "translate({point_of(shoot.fork().toward(heading)).coordinates()})"
    if gardener.garden.can_tie(shoot, heading) {
      <g
        class="ring"
        role="presentation"
        transform={place}
        on.click={if @is_button_pressed { gardener.tie(heading) }}
      >
        <circle class="target" r="26"/>
        <circle r="13"/>
      </g>
    } else if preview.move == :tie(heading) {
      <path class="cross" transform={place} d="M -11 -11 L 11 11 M -11 11 L 11 -11"/>
    }
  }
}

// These keep clear of the woken buds both before the cut and after it, so that they stay still as
// the pointer comes and goes.
view Shears(limb: Limb) {
  live woken_after = gardener.garden.after_cut(limb.shoot).woken() catch _ { [] }
  live mark = cut_mark(limb.curve)
  live place = shears_place(limb.curve, gardener.woken + @woken_after, gardener.notched)

  <path
    class="cut-mark"
    d="M {(@mark + (@mark - @place) * 0.3).coordinates()} L {@place.coordinates()}"
  />
  <g
    class="shears"
    role="presentation"
    transform="translate({@place.coordinates()})"
    on.pointerenter={preview.consider(:cut)}
    on.pointerleave={preview.cancel()}
    on.click={
      preview.cancel()
      if @is_button_pressed { gardener.prune() }
    }
  >
    <circle r={shears_radius}/>
    <path d="M -4 -4 L 9 9 M -4 4 L 9 -9 M -3 -6.5 a 3.4 3.4 0 1 0 0 0.1 M -3 6.5 a 3.4 3.4 0 1 0 0 0.1"/>
  </g>
}
