// What it means for the wall to have room, as growth's claims state it. It says nothing of buds or
// of the order that they grow in. None of this is run.
import ./tree { Shoot, Tree }
import ./wall { Heading }

pub spec fn extends(larger: Tree, tree: Tree) -> Bool {
  larger.shoots.size >= tree.shoots.size and larger.shoots[..tree.shoots.size] == tree.shoots
}

// There's some way to add this many shoots, and leave the old wood where it is.
pub spec fn has_room_for(units: Int, tree: Tree) -> Bool {
  opaque

  any larger: Tree {
    extends(larger, tree) and larger.shoots.size >= tree.shoots.size + units
  }
}

pub spec fn is_hemmed_in(tree: Tree) -> Bool {
  every shoot in tree.shoots {
    every heading: Heading { not tree.has_room_at(shoot.tip().toward(heading)) }
  }
}

// Growth can't box itself in. If it comes to a stop, no other choice of buds would have gone
// further.
pub proof fn no_growth_goes_further(tree: Tree, stopped: Tree) {
  require extends(stopped, tree) and is_hemmed_in(stopped)
  claim every larger: Tree {
    if extends(larger, tree) { larger.shoots.size <= stopped.shoots.size }
  } by {
    prove every shoot in larger.shoots { stopped.shoots.map(it => it.tip()).has(shoot.tip()) } by {
      takes_every_peg(stopped, larger, shoot)
    }

    pigeonhole(larger.shoots, shoot => shoot.tip(), stopped.shoots.map(it => it.tip()))
  }
}

// A tree that's hemmed in has taken every peg that a tree with the same trunk could get to.
proof fn takes_every_peg(stopped: Tree, other: Tree, shoot: Shoot) {
  require is_hemmed_in(stopped) and other.shoots[0] == stopped.shoots[0] and other.shoots.has(shoot)
  claim any taker in stopped.shoots { taker.tip() == shoot.tip() }
  decreases shoot.route.size

  if other.shoots.first_where(it => shoot.is_child_of(it)) is some(parent) {
    takes_every_peg(stopped, other, parent)
    prove shoot.tip() == parent.tip().toward(shoot.heading())
    prove not stopped.has_room_at(parent.tip().toward(shoot.heading()))
  }
}
