// How a season's vigor is shared among the buds. One unit of vigor grows one shoot.
import ./competing { bearing, draw, draws_hardest, last_was_strongest, shares_the_rest }
import ./room { extends, has_room_for, is_hemmed_in, no_growth_goes_further }
import ./tree { Bud, Cut, Shoot, Tree }
import ./waking { counts, last_was_woken, none_counts_above, outdraws_its_siblings, serves_cuts }
import ./wall { Heading, Peg }

const full_light = 100
const deepest_shade = 10
const shade_of_one_shoot = 15

// A young tree gains strength for a few years. Pruning never changes how much it has to spend.
pub table vigor(year: Int) -> Int {
  ..=1 => 3
  2    => 4
  else => 5
}

// The light comes from above, so a shoot shades the pegs below it and those to either side of them.
fn shades(shoot: Shoot, peg: Peg) -> Bool {
  tip = shoot.tip()
  tip.wire > peg.wire and (tip.column - peg.column).abs() <= 1
}

// The rule for light, for claims. Its sums can't overflow.
pub spec fn light_under(shoots: [Shoot], peg: Peg) -> Int {
  above = shoots.count(
    shoot => shoot.tip().wire > peg.wire and -1 <= shoot.tip().column - peg.column <= 1
  )
  max(100 - 15 * above, 10)
}

// The light at a peg, in percent.
pub fn light_at(tree: Tree, peg: Peg) -> Int {
  claim result == light_under(tree.shoots, peg)

  shade = tree.shoots.count(shoot => shades(shoot, peg)) * shade_of_one_shoot
  max(full_light - shade, deepest_shade)
}

pub proof fn pruning_never_darkens(before: Tree, after: Tree, base: Shoot, peg: Peg) {
  require peg.is_on_wall()
  require after.shoots == before.shoots.filter(shoot => not shoot.is_in_branch(base))
  claim light_at(after, peg) >= light_at(before, peg)
}

// Sap favors high buds and steep ones, and those that carry straight on from their shoot.
fn position(bud: Bud) -> Int {
  claim result == (bud.parent.tip().wire + 4) * bearing(bud.parent.heading(), bud.heading)

  height = bud.parent.tip().wire + 4
  steepness = match bud.heading.slope {
    :upright => 5
    :slanting => 4
    :level => 3
  }

  straightness = match (Int(bud.heading) - Int(bud.parent.heading())).abs() {
    0 => 5
    1 => 3
    else => 1
  }

  height * steepness * straightness
}

// How hard a bud draws on the next unit of vigor. Shoots that are already at its fork weaken it,
// and a bud on this year's wood is much weaker still, so that no one line takes everything.
fn pull(tree: Tree, bud: Bud, year: Int) -> Int {
  claim result == draw(bud.parent, bud.heading, year, tree.shoots)

  drag = 2 + tree.child_count(bud.parent) + (if bud.parent.born == year { 20 } else { 0 })
  light_at(tree, bud.peg()) * position(bud) / drag
}

// Every bud that has a free peg to grow to.
fn buds(tree: Tree) -> List<Bud> {
  claim every bud in result { tree.shoots.has(bud.parent) and tree.has_room_at(bud.peg()) }
  claim every parent in tree.shoots {
    every heading in Heading.all {
      not tree.has_room_at(parent.tip().toward(heading)) or result.has(Bud { parent, heading })
    }
  }

  var found = List<Bud>()
  for parent in tree.shoots {
    for heading in Heading.all {
      bud = Bud { parent, heading }
      if tree.has_room_at(bud.peg()) { found.push(bud) }
    }
  }

  found
}

fn strongest_bud(tree: Tree, year: Int) -> Bud? {
  claim (result is none) == is_hemmed_in(tree)
  claim if result is some(best) {
    tree.shoots.has(best.parent)
      and tree.has_room_at(best.peg())
      and draws_hardest(best.parent, best.heading, year, tree.shoots)
  }

  buds(tree).max_by(bud => pull(tree, bud, year))
}

// A cut can wake a bud on its own shoot, or on one between that and the ground, but not a bud that
// would put back a shoot that was cut this year.
fn can_wake(tree: Tree, cut: Cut, bud: Bud) -> Bool {
  cut.from.is_in_branch(bud.parent)
    and not tree.cuts.has(Cut { from: bud.parent, heading: bud.heading })
}

// The strongest bud that the cut can wake, on the nearest shoot that has one.
fn woken_bud(tree: Tree, cut: Cut, year: Int) -> Bud? {
  claim (result is none) == none_counts_above(0, cut, tree.cuts, tree.shoots)
  claim if result is some(best) {
    tree.shoots.has(best.parent)
      and counts(best.parent, best.heading, cut, tree.cuts, tree.shoots)
      and none_counts_above(best.parent.route.size, cut, tree.cuts, tree.shoots)
  }

  claim if result is some(best) {
    outdraws_its_siblings(best.parent, best.heading, year, cut, tree.cuts, tree.shoots)
  }

  choices = buds(tree).filter(bud => can_wake(tree, cut, bud))
  prove every parent in tree.shoots {
    every heading: Heading {
      not counts(parent, heading, cut, tree.cuts, tree.shoots)
        or choices.has(Bud { parent, heading })
    }
  }

  choices.max_by(bud => (bud.parent.route.size, pull(tree, bud, year)))
}

// The tree early in the season that ends `year`, when its notched buds have grown.
pub fn after_notches(tree: Tree, year: Int) -> Tree {
  claim result.shoots.size == tree.shoots.size + tree.notches.size
  claim result.shoots[..tree.shoots.size] == tree.shoots and result.cuts == tree.cuts
  claim every i in tree.shoots.size..result.shoots.size { result.shoots[i].born == year + 1 }
  claim every i, bud in tree.notches { grew_from(result.shoots[tree.shoots.size + i], bud) }
  claim if tree.notches.is_empty() { result == tree }

  var growing = copy tree
  for turn, bud in tree.notches {
    invariant growing.shoots.size == tree.shoots.size + turn and growing.cuts == tree.cuts

    // No two notches share a peg, so each that's waiting still has room.
    invariant every i in turn..tree.notches.size { growing.has_room_at(tree.notches[i].peg()) }

    grow(edit growing, bud, year + 1)
  }

  growing
}

pub spec fn grew_from(shoot: Shoot, bud: Bud) -> Bool {
  shoot.is_child_of(bud.parent) and shoot.heading() == bud.heading and shoot.tip() == bud.peg()
}

// The units of vigor that the notches leave, since each takes one.
pub fn spare_vigor(tree: Tree, year: Int) -> Int { vigor(year) - tree.notches.size }

// The tree partway through the season that ends `year`, when its cuts have been served from this
// many spare units.
fn after_waking(tree: Tree, year: Int, spare: Int) -> Tree {
  require spare >= 0
  claim tree.shoots.size <= result.shoots.size <= tree.shoots.size + spare
  claim result.shoots[..tree.shoots.size] == tree.shoots
  claim every i in tree.shoots.size..result.shoots.size { result.shoots[i].born == year + 1 }
  claim serves_cuts(tree, spare, tree.cuts.size, result.shoots)

  var growing = copy tree, units = spare
  for turn, cut in tree.cuts {
    invariant 0 <= units and growing.shoots.size + units == tree.shoots.size + spare
    invariant units <= spare and growing.shoots[..tree.shoots.size] == tree.shoots
    invariant growing.cuts == tree.cuts and serves_cuts(tree, spare, turn, growing.shoots)
    invariant every i in tree.shoots.size..growing.shoots.size {
      growing.shoots[i].born == year + 1
    }

    if units == 0 { continue }
    bud = woken_bud(growing, cut, year + 1) else continue
    spec earlier = growing.shoots
    grow(edit growing, bud, year + 1)
    prove growing.shoots[..growing.shoots.size - 1] == earlier
    prove growing.shoots[earlier.size].is_child_of(bud.parent)
    prove growing.shoots[earlier.size].heading() == bud.heading
    prove last_was_woken(cut, tree.cuts, growing.shoots)
    prove serves_cuts(tree, spare, turn + 1, growing.shoots) by {
      unfold serves_cuts(tree, spare, turn + 1, growing.shoots) 1
    }

    units -= 1
  }

  growing
}

// The tree when its notches and its cuts have been served. The notched buds grow, and then the
// year's cuts each wake a bud, earliest first.
pub fn after_serving(tree: Tree, year: Int) -> Tree {
  after_waking(after_notches(tree, year), year, spare_vigor(tree, year))
}

// The tree after the season that ends `year`. Once the notches and the cuts are served, each unit
// that's left goes in turn to the strongest bud. If the wall runs out of room first there's no such
// tree, since no vigor may be left over.
pub fn grown(tree: Tree, year: Int) -> Tree? {
  require tree.notches.size <= vigor(year)
  claim (result is none) == not has_room_for(vigor(year), tree)
  claim if result is some(after) {
    after.shoots.size == tree.shoots.size + vigor(year)
      and after.shoots[..tree.shoots.size] == tree.shoots
      and every i in tree.shoots.size..after.shoots.size { after.shoots[i].born == year + 1 }
  }

  // The notched buds grow before anything else, and no notch outlasts the season.
  claim if result is some(after) {
    after.notches.is_empty()
      and after_notches(tree, year) returns _
      and extends(after, after_notches(tree, year))
      and every i, bud in tree.notches { grew_from(after.shoots[tree.shoots.size + i], bud) }
  }

  // The cuts are served next, and none waits for another year. Each unit that they leave goes to
  // the strongest bud.
  claim if result is some(after) {
    notched = after_notches(tree, year)
    after.cuts.is_empty() and any size in notched.shoots.size..=after.shoots.size {
      serves_cuts(notched, vigor(year) - tree.notches.size, tree.cuts.size, after.shoots[..size])
        and shares_the_rest(size, after.shoots)
    }
  }

  // The forecast's notched and woken shoots are the ones that grow.
  claim if result is some(after) {
    after_serving(tree, year) returns _ and extends(after, after_serving(tree, year))
  }

  var growing = after_serving(tree, year)
  units = vigor(year) - (growing.shoots.size - tree.shoots.size)
  spec served = growing.shoots
  for spent in 0..units {
    invariant growing.shoots.size == served.size + spent and growing.shoots[..served.size] == served
    invariant every i in tree.shoots.size..growing.shoots.size {
      growing.shoots[i].born == year + 1
    }

    invariant shares_the_rest(served.size, growing.shoots)

    bud = strongest_bud(growing, year + 1) else {
      proof no_growth_goes_further(tree, growing)
      return none
    }

    spec earlier = growing.shoots
    grow(edit growing, bud, year + 1)
    prove growing.shoots[..growing.shoots.size - 1] == earlier
  }

  growing.forget_cuts_and_notches()
  prove extends(growing, tree)
  growing
}

fn grow(edit tree: Tree, bud: Bud, year: Int) {
  proved require tree.shoots.has(bud.parent) and tree.has_room_at(bud.peg())
  spec size = old tree.shoots.size
  claim tree.shoots.size == size + 1 and tree.shoots[..size] == old tree.shoots
  claim grew_from(tree.shoots[size], bud)
  claim tree.shoots[size].born == year and tree.cuts == old tree.cuts

  tree.sprout(bud.parent, bud.heading, year) catch _ { panic("a bud has room to grow") }
}
