// What a branch is, as a gardener sees it on the wall. The code compares routes, and this goes only
// by the pegs at which shoots meet. None of it is run.
import ./tree { Shoot, Tree }
import ./wall { Peg }

// `upper` starts at the peg where `lower` ends.
spec fn joins(upper: Shoot, lower: Shoot) -> Bool { upper.fork() == lower.tip() }

// Following the wood down from `shoot` comes to `base`, in at most `steps` steps.
spec fn leads_down_to(tree: Tree, shoot: Shoot, base: Shoot, steps: Int) -> Bool {
  if shoot == base { return true }
  if steps <= 0 { return false }
  any lower in tree.shoots {
    joins(shoot, lower) and leads_down_to(tree, lower, base, steps - 1)
  }
}

// A shoot runs from its fork to the next peg along its heading. Only the trunk starts on the
// ground.
pub proof fn a_shoot_spans_two_pegs(tree: Tree, shoot: Shoot) {
  require tree.shoots.has(shoot)
  claim shoot.tip() == shoot.fork().toward(shoot.heading())
  claim shoot.is_trunk() == (shoot.fork() == Peg { column: 0, wire: 0 })
}

// A shoot's parent is the one that it joins, and the trunk joins none.
pub proof fn a_child_joins_its_parent(tree: Tree, upper: Shoot, lower: Shoot) {
  require tree.shoots.has(upper) and tree.shoots.has(lower)
  claim upper.is_child_of(lower) == joins(upper, lower)
}

// A shoot is in a branch just when the wood leads down from it to the branch's base.
pub proof fn a_branch_is_what_grows_from_its_base(
  tree: Tree,
  shoot: Shoot,
  base: Shoot,
  steps: Int,
) {
  require tree.shoots.has(shoot) and tree.shoots.has(base) and steps >= shoot.route.size
  claim shoot.is_in_branch(base) == leads_down_to(tree, shoot, base, steps)

  prove every lower in tree.shoots {
    if shoot.is_child_of(lower) {
      lower.is_in_branch(base) == leads_down_to(tree, lower, base, steps - 1)
    }
  } by {
    a_branch_is_what_grows_from_its_base(tree, lower, base, steps - 1)
  }
}
