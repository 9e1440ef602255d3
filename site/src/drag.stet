// Dragging a shoot to tie it. It bends in the preview, and is tied when it's let go.
import ./gardener
import ./geometry { point_under }
import ./limbs { heading_toward }
import ./player
import ./preview
import ./tree { Shoot }

// A press that moves fewer pixels than this is a click, and ties nothing.
const least_drag = 10.0

data Hold { pointer: Int, shoot: Shoot, start_x: F64, start_y: F64, has_moved: Bool = false }

var hold: Hold? = none

pub live is_holding = @hold is not none
pub live is_pulling = @hold?.has_moved == true

// Chooses the shoot, and takes hold of it.
pub fn grab(shoot: Shoot, event: PointerEvent) {
  if event.button != 0 or @is_holding or player.is_playing_life { return }
  preview.cancel()
  gardener.choose(shoot.id)
  @hold = Hold { pointer: event.id, shoot, start_x: event.client_x, start_y: event.client_y }
}

pub fn pull(event: PointerEvent) {
  some(held) = edit @hold else return
  if held.pointer != event.id { return }
  distance = (event.client_x - held.start_x).hypot(event.client_y - held.start_y)
  if distance >= least_drag { held.has_moved = true }
  if held.has_moved {
    preview.consider(:tie(heading_toward(held.shoot, point_under(event))))
  }
}

pub fn let_go(event: PointerEvent) {
  if @hold?.pointer != event.id { return }
  if preview.move is some(:tie(heading)) { gardener.tie(heading) }
  abandon()
}

pub fn abandon() {
  @hold = none
  preview.cancel()
}

// A key or another finger may cut, tie or leave the shoot that's held.
task abandon_when_shoot_changes {
  restart on gardener.chosen

  if @hold is some(held) and held.shoot != gardener.chosen { abandon() }
}

// A button that's let go in another window is never reported.
task abandon_on_blur {
  loop {
    await Window.wait_for(["blur"])
    abandon()
  }
}
