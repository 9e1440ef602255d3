// What the gardener is about to do. The picture shows the outcome, and nothing changes until the
// gesture ends.
import ./forecast { Dotted, forecast_of }
import ./garden { Garden }
import ./gardener
import ./player
import ./tree { Shoot }
import ./wall { Heading }

pub type Move = tie(Heading) | cut

// A move is only meant for the shoot as it was when the gesture began.
var aim: (Shoot, Move)? = none

pub live move: Move? = if @aim is some((shoot, move)) and shoot == gardener.chosen {
  move
} else {
  none
}

// This is none if there's no move, or if it would be refused.
live outcome: Garden? = outcome_of(@move)

// A branch that's about to be cut is still drawn, so only a tie changes the tree that's shown.
pub live shown = if @move is some(:tie(_)) and @outcome is some(tied) { tied } else { player.shown }

pub live doomed: Shoot? = if @move == :cut { gardener.chosen } else { none }

live forecast = @outcome.map(forecast_of) else gardener.forecast

pub live dotted: List<Dotted> = if player.is_playing_life { [] } else { @forecast.dotted() }

fn outcome_of(move: Move?) -> Garden? {
  shoot = try gardener.chosen
  match try move {
    :tie(heading) => gardener.garden.after_tie(shoot, heading) catch _ { none }
    :cut => gardener.garden.after_cut(shoot) catch _ { none }
  }
}

pub fn consider(move: Move) { @aim = gardener.chosen.map(shoot => (shoot, move)) }
pub fn cancel() { @aim = none }

// A button that's removed under the pointer never hears it leave.
task forget_stale_aim {
  restart on gardener.chosen

  if @move is none { cancel() }
}
