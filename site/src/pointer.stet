// What a mouse or a finger can press on the picture just now, and what happens when it does.
import browser
import ./drag
import ./gardener
import ./geometry { Point, point_under }
import ./limbs { Limb }
import ./rings { Ring, rings_for }
import ./shears { shears_for }
import ./touch { Target, Zone, target_at }

pub live rings: List<Ring> = gardener.chosen.map(shoot => rings_for(shoot, gardener.garden)) else []

pub live shears: Point? = if gardener.chosen is some(shoot) and not drag.is_holding {
  shears_for(shoot, gardener.garden, gardener.forecast)
} else {
  none
}

// What a press would go to, where the pointer last was on the picture.
pub var pointed: Target? = none

// What the latest press went to.
var pressed: Target? = none

pub fn point(event: PointerEvent, limbs: [Limb]) { @pointed = target_under(event, limbs) }

pub fn press(event: PointerEvent, limbs: [Limb]) {
  @pressed = target_under(event, limbs)
  if @pressed is some(:wood(shoot)) { return drag.grab(shoot, event) }
  if zone_under(event) == :wall and not drag.is_holding { gardener.choose(none) }
}

// A finger's click lands on whatever is there when it lifts, which its own press may have brought
// up. So a ring or the shears only act on a click if they had its press too.
pub fn had_press(target: Target) -> Bool { @pressed == target }

// An event that's in no zone, such as a screen reader's press, has no place to measure.
fn target_under(event: PointerEvent, limbs: [Limb]) -> Target? {
  zone = try zone_under(event)
  target_at(point_under(event), zone, limbs, @rings, @shears)
}

// The wall is the layer that hears the event, and each other zone is named by its element.
fn zone_under(event: PointerEvent) -> Zone? {
  if event.target_is_self { return :wall }
  element = try browser.event_of(event.handle)?.target?.as<Element>()?.closest("[data-zone]")
  Zone.from_name(try element.get_attribute("data-zone"))
}
