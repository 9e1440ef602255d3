// The rule for what a cut wakes, as growth's claims state it. None of this is run. `cuts` are all
// of the year's, and `shoots` are those on the wall at that point in the season.
import ./competing { draw }
import ./garden { Garden }
import ./growth
import ./tree { Cut, Shoot, Tree }
import ./wall { Heading }

// A bud counts if it's between the cut and the ground, puts back no cut shoot, and has a free peg.
pub spec fn counts(
  parent: Shoot,
  heading: Heading,
  cut: Cut,
  cuts: [Cut],
  shoots: [Shoot],
) -> Bool {
  peg = parent.tip().toward(heading)
  cut.from.is_in_branch(parent)
    and not cuts.has(Cut { from: parent, heading })
    and peg.is_on_wall()
    and not shoots.any(shoot => shoot.tip() == peg)
}

// No bud that counts is on a shoot that's more than `depth` shoots from the ground.
pub spec fn none_counts_above(depth: Int, cut: Cut, cuts: [Cut], shoots: [Shoot]) -> Bool {
  every parent in shoots {
    every heading: Heading {
      parent.route.size <= depth or not counts(parent, heading, cut, cuts, shoots)
    }
  }
}

// No other bud of `parent` that counts draws harder than this one.
pub spec fn outdraws_its_siblings(
  parent: Shoot,
  heading: Heading,
  year: Int,
  cut: Cut,
  cuts: [Cut],
  shoots: [Shoot],
) -> Bool {
  opaque

  every way: Heading {
    not counts(parent, way, cut, cuts, shoots)
      or draw(parent, way, year, shoots) <= draw(parent, heading, year, shoots)
  }
}

// The last of `shoots` grew from the strongest of its shoot's buds that count for the cut, and no
// nearer shoot had one.
pub spec fn last_was_woken(cut: Cut, cuts: [Cut], shoots: [Shoot]) -> Bool {
  opaque

  last = shoots.last() else return false
  earlier = shoots[..shoots.size - 1]
  any parent in earlier {
    last.is_child_of(parent)
      and counts(parent, last.heading(), cut, cuts, earlier)
      and none_counts_above(parent.route.size, cut, cuts, earlier)
      and outdraws_its_siblings(parent, last.heading(), last.born, cut, cuts, earlier)
  }
}

// `shoots` are the tree's own, and then one for each of its first `turns` cuts. A cut goes
// without only if the vigor is spent, or if no bud counts for it.
pub spec fn serves_cuts(tree: Tree, vigor: Int, turns: Int, shoots: [Shoot]) -> Bool {
  if not 0 < turns <= tree.cuts.size { return shoots == tree.shoots }
  cut = tree.cuts[turns - 1]
  goes_without =
    shoots.size == tree.shoots.size + vigor or none_counts_above(0, cut, tree.cuts, shoots)
  (goes_without and serves_cuts(tree, vigor, turns - 1, shoots))
    or (last_was_woken(cut, tree.cuts, shoots)
      and serves_cuts(tree, vigor, turns - 1, shoots[..shoots.size - 1]))
}

// The promise as a gardener would put it. Make one cut, and if the wood below it had a free peg,
// then the season's first shoot after the notched ones grows from that wood, and isn't the one that
// was cut. That's unless the notches have that peg, or all of the vigor.
pub proof fn a_cut_is_never_ignored(garden: Garden, base: Shoot, below: Shoot, heading: Heading) {
  require garden.tree.cuts.is_empty() and garden.tree.shoots.has(base) and not base.is_trunk()
  require garden.tree.shoots.has(below) and base.is_in_branch(below) and base.route != below.route
  require garden.tree.has_room_at(below.tip().toward(heading))
  require garden.tree.notches.size < growth.vigor(garden.year)
  require every bud in garden.tree.notches { bud.peg() != below.tip().toward(heading) }

  spec pruned = garden.after_cut(base) catch _ { garden }
  claim if pruned.after_season() is some(next) {
    first = next.tree.shoots[pruned.tree.shoots.size + pruned.tree.notches.size]
    first.route != base.route and any parent in pruned.tree.shoots {
      base.is_in_branch(parent) and first.is_child_of(parent)
    }
  }

  next = pruned.after_season() else return
  prove pruned.tree.cuts.size == 1
  cut = pruned.tree.cuts[0]
  notched = growth.after_notches(pruned.tree, pruned.year)
  spare = growth.vigor(pruned.year) - pruned.tree.notches.size
  (cuts, shoots) = (notched.cuts, notched.shoots)
  prove base.is_child_of(cut.from) and cut.heading == base.heading()
  prove shoots.has(below) and cut.from.is_in_branch(below)
  prove cuts == [cut] and base.tip() != below.tip().toward(heading)
  prove not cuts.has(Cut { from: below, heading })
  prove every shoot in pruned.tree.shoots { shoot.tip() != below.tip().toward(heading) }
  prove every i in pruned.tree.shoots.size..shoots.size {
    shoots[i].tip() == pruned.tree.notches[i - pruned.tree.shoots.size].peg()
  }

  prove counts(below, heading, cut, cuts, shoots)
  prove not none_counts_above(0, cut, cuts, shoots)
  prove every size in shoots.size..=next.tree.shoots.size {
    not serves_cuts(notched, spare, 1, next.tree.shoots[..size])
      or size == shoots.size + 1 and last_was_woken(cut, cuts, next.tree.shoots[..size])
  } by {
    unfold serves_cuts(notched, spare, 1, next.tree.shoots[..size]) 2
  }

  prove last_was_woken(cut, cuts, next.tree.shoots[..shoots.size + 1])
  prove every other in shoots { not base.is_child_of(other) or other.tip() == cut.from.tip() }
  prove every other in shoots { other.tip() != cut.from.tip() or other == cut.from }
  prove every other in shoots { not base.is_child_of(other) or other == cut.from }
  prove every other in shoots {
    not cut.from.is_in_branch(other) or pruned.tree.shoots.has(other)
  } by {
    carriers_are_on_the_tree(pruned.tree, cut.from, other.route.size)
  }

  woken = next.tree.shoots[shoots.size]
  prove next.tree.shoots[..shoots.size + 1][..shoots.size] == shoots
  prove any parent in shoots {
    woken.is_child_of(parent) and counts(parent, woken.heading(), cut, cuts, shoots)
  } by {
    unfold last_was_woken(cut, cuts, next.tree.shoots[..shoots.size + 1]) 1
  }

  prove woken.route != base.route
  prove every other in shoots { not cut.from.is_in_branch(other) or base.is_in_branch(other) }
}

// Each beginning of a shoot's route is that of a shoot on the tree.
proof fn carriers_are_on_the_tree(tree: Tree, shoot: Shoot, depth: Int) {
  require tree.shoots.has(shoot) and depth >= 1
  claim depth > shoot.route.size
    or any carrier in tree.shoots { carrier.route == shoot.route[..depth] }
  decreases shoot.route.size

  if tree.shoots.first_where(it => shoot.is_child_of(it)) is some(parent) {
    carriers_are_on_the_tree(tree, parent, depth)
  }
}
