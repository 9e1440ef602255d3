// The tree's wood, and the only ways in which it can change.
import ./competing { is_free }
import ./wall { Heading, Peg, end_of }

// A length of wood from one peg to the next. Its route is the heading of every shoot on the way
// from the ground to its tip, so a shoot grows from those whose routes begin its own.
pub data Shoot { key id: Int, route: List<Heading>, born: Int } where route.size >= 1

pub fn Shoot.heading(self) -> Heading { @route[@route.size - 1] }
pub fn Shoot.route_to_fork(self) -> [Heading] { @route[..@route.size - 1] }
pub fn Shoot.fork(self) -> Peg { end_of(@route_to_fork()) }
pub fn Shoot.tip(self) -> Peg { end_of(@route) }
pub fn Shoot.is_trunk(self) -> Bool { @route.size == 1 }
pub fn Shoot.is_child_of(self, other: Shoot) -> Bool { @route_to_fork() == other.route }

// A branch is a shoot and all that grows from it.
pub fn Shoot.is_in_branch(self, base: Shoot) -> Bool {
  base.route.size <= @route.size and @route[..base.route.size] == base.route
}

// Where a branch was cut off: the shoot that it grew from, and the heading that it had.
pub data Cut { from: Shoot, heading: Heading }

// A place where a new shoot could grow.
pub data Bud { parent: Shoot, heading: Heading }

pub fn Bud.peg(self) -> Peg { @parent.tip().toward(@heading) }

// Why a tie, a cut or a notch can't be made.
pub type Refusal =
  | off_the_wall
  | peg_taken
  | keeps_trunk
  | bud_off_the_wall
  | bud_peg_taken
  | bud_peg_notched
  | no_vigor_left
  | no_such_shoot

// The cuts and the notches are those made since the last season, earliest first.
pub type Tree {
  pub readonly shoots: List<Shoot>,
  pub readonly cuts: List<Cut> = [],
  pub readonly notches: List<Bud> = [],
}
  // There's always a trunk, and every other shoot grows from one that's still on the tree.
  claim any shoot in @shoots { shoot.is_trunk() }
  claim every shoot in @shoots {
    shoot.is_trunk() or any parent in @shoots { shoot.is_child_of(parent) }
  }
  claim fit_on_wall(@shoots)
  claim every cut in @cuts { @shoots.has(cut.from) }
  // The trunk comes first, and no other shoot starts from the ground.
  claim every i, shoot in @shoots { shoot.is_trunk() == (i == 0) }
  // The speaker knows a shoot only by its id, and gives a negative one to a note that has no shoot.
  claim have_own_ids(@shoots)
  // Each notched bud is on the tree, and has a free peg of its own to grow to.
  claim every bud in @notches { @shoots.has(bud.parent) and is_free(bud.peg(), @shoots) }
  claim have_own_pegs(@notches)

spec fn have_own_pegs(buds: [Bud]) -> Bool {
  every later in 0..buds.size {
    every earlier in 0..later { buds[earlier].peg() != buds[later].peg() }
  }
}

spec fn have_own_ids(shoots: [Shoot]) -> Bool {
  every later in 0..shoots.size {
    shoots[later].id >= 0 and every earlier in 0..later { shoots[earlier].id != shoots[later].id }
  }
}

// Each shoot ends at a peg of its own.
spec fn fit_on_wall(shoots: [Shoot]) -> Bool {
  every later in 0..shoots.size {
    shoots[later].tip().is_on_wall()
      and every earlier in 0..later { shoots[earlier].tip() != shoots[later].tip() }
  }
}

pub fn Tree.new() -> Tree {
  claim result.shoots.size == 1 and result.cuts.is_empty() and result.notches.is_empty()

  Tree { shoots: [Shoot { id: 0, route: [:up], born: 1 }] }
}

// The tree that has just these shoots, or none if they don't make one. They have to be in an order
// that they could have sprouted in.
pub fn Tree.of(shoots: [Shoot]) -> Tree? {
  claim if result is some(tree) {
    tree.shoots == shoots and tree.cuts.is_empty() and tree.notches.is_empty()
  }

  if shoots.is_empty() or share_a_peg(shoots) { return none }
  for i, shoot in shoots {
    if shoot.is_trunk() != (i == 0) or not shoot.tip().is_on_wall() { return none }
    if shoot.id < 0 or shoots[..i].any(it => it.id >= shoot.id) { return none }
    if i > 0 and not shoots[..i].any(it => shoot.is_child_of(it)) { return none }
  }

  Tree { shoots }
}

pub fn Tree.shoot(self, id: Int) -> Shoot? {
  claim every shoot in @shoots { (result == shoot) == (shoot.id == id) }
  claim if result is some(found) { @shoots.has(found) }

  @shoots.first_where(shoot => shoot.id == id)
}

pub fn Tree.shoot_at(self, peg: Peg) -> Shoot? { @shoots.first_where(shoot => shoot.tip() == peg) }
pub fn Tree.branch(self, base: Shoot) -> List<Shoot> { @shoots.filter(it => it.is_in_branch(base)) }
pub fn Tree.child_count(self, parent: Shoot) -> Int { @shoots.count(it => it.is_child_of(parent)) }

// The ids that a cut at `base` has to hush.
pub fn Tree.branch_ids(self, base: Shoot) -> List<Int> {
  claim every shoot in @shoots { result.has(shoot.id) == shoot.is_in_branch(base) }
  claim every id in result { @shoot(id) is not none }

  @branch(base).map(shoot => shoot.id)
}

pub fn Tree.has_room_at(self, peg: Peg) -> Bool {
  peg.is_on_wall() and not @shoots.any(shoot => shoot.tip() == peg)
}

// Adds one shoot at the tip of `parent`. A notch for that peg is used up.
pub fn Tree.sprout(edit self, parent: Shoot, heading: Heading, year: Int) {
  claim succeeds == old (@shoots.has(parent) and @has_room_at(parent.tip().toward(heading)))
  claim if fails { identical(self, old self) }
  claim if succeeds {
    @shoots.size == old @shoots.size + 1 and @shoots[..@shoots.size - 1] == old @shoots
  }

  claim if succeeds { @shoots[@shoots.size - 1].route == parent.route + [heading] }
  claim if succeeds { @shoots[@shoots.size - 1].born == year }
  claim @cuts == old @cuts

  peg = parent.tip().toward(heading)
  if not @shoots.has(parent) { fail Refusal.no_such_shoot }
  if not peg.is_on_wall() { fail Refusal.off_the_wall }
  if not @has_room_at(peg) { fail Refusal.peg_taken }
  id = (@shoots.map(shoot => shoot.id).max() else 0) + 1
  @shoots.push(Shoot { id, route: parent.route + [heading], born: year })
  @notches = @notches.filter(bud => bud.peg() != peg)
}

// Cuts a branch off at its fork. Any earlier cuts and notches on that branch go with it.
pub fn Tree.prune(edit self, base: Shoot) {
  claim fails == base.is_trunk()
  claim if fails { identical(self, old self) }
  claim if succeeds {
    @shoots == (old @shoots).filter(shoot => not shoot.is_in_branch(base))
  }

  claim if succeeds and (old @shoots).has(base) { records_cut(self, old self, base) }
  claim if succeeds {
    @notches == (old @notches).filter(bud => not bud.parent.is_in_branch(base))
  }

  if base.is_trunk() { fail Refusal.keeps_trunk }
  @shoots = @shoots.filter(shoot => not shoot.is_in_branch(base))
  @cuts = @cuts.filter(cut => not cut.from.is_in_branch(base))
  @notches = @notches.filter(bud => not bud.parent.is_in_branch(base))
  if @shoots.first_where(shoot => base.is_child_of(shoot)) is some(from) {
    @cuts.push(Cut { from, heading: base.heading() })
  }
}

// The cut at `base` comes after the earlier ones, apart from those that went with its branch.
pub spec fn records_cut(after: Tree, before: Tree, base: Shoot) -> Bool {
  any from in after.shoots {
    base.is_child_of(from)
      and after.cuts
        == before.cuts.filter(cut => not cut.from.is_in_branch(base))
          + [Cut { from, heading: base.heading() }]
  }
}

// Brings back a cut that was saved with the tree.
pub fn Tree.recall_cut(edit self, cut: Cut) {
  if not @shoots.has(cut.from) { fail Refusal.no_such_shoot }
  @cuts.push(cut)
}

pub fn Tree.forget_cuts_and_notches(edit self) {
  @cuts.clear()
  @notches.clear()
}

pub fn Tree.notch(edit self, bud: Bud) {
  claim succeeds == old @fits_notch(bud)
  claim if fails { identical(self, old self) } else { @notches == old @notches + [bud] }
  claim @shoots == old @shoots and @cuts == old @cuts

  if not @shoots.has(bud.parent) { fail Refusal.no_such_shoot }
  if not bud.peg().is_on_wall() { fail Refusal.bud_off_the_wall }
  if not @has_room_at(bud.peg()) { fail Refusal.bud_peg_taken }
  if @notches.any(other => other.peg() == bud.peg()) { fail Refusal.bud_peg_notched }
  @notches.push(bud)
}

pub spec fn Tree.fits_notch(self, bud: Bud) -> Bool {
  @shoots.has(bud.parent)
    and is_free(bud.peg(), @shoots)
    and every other in @notches { other.peg() != bud.peg() }
}

pub fn Tree.remove_notch(edit self, bud: Bud) {
  claim @notches == (old @notches).filter(other => other != bud)
  claim @shoots == old @shoots and @cuts == old @cuts

  @notches = @notches.filter(other => other != bud)
}

// Bends a shoot to another heading. What grows from it moves along, and keeps its own headings. So
// do the cuts and the notches that were made on any of that wood.
pub fn Tree.tie(edit self, base: Shoot, heading: Heading) {
  claim succeeds == old @fits_tie(base, heading)
  claim if fails { identical(self, old self) }
  claim if succeeds { is_after_tie(self, old self, base, heading) }

  moved = @shoots.map(shoot => shoot.after_tie(base, heading))
  if not moved.all(shoot => shoot.tip().is_on_wall()) { fail Refusal.off_the_wall }
  if share_a_peg(moved) { fail Refusal.peg_taken }
  carried = @notches.map(bud => Bud { ..bud, parent: bud.parent.after_tie(base, heading) })
  @notches = with_own_pegs(carried, moved)
  @shoots = moved
  @cuts = @cuts.map(cut => Cut { ..cut, from: cut.from.after_tie(base, heading) })
}

// Those of the buds whose pegs are on the wall, and are neither a shoot's nor an earlier bud's.
fn with_own_pegs(buds: [Bud], shoots: [Shoot]) -> List<Bud> {
  claim result == survivors(buds, shoots)
  claim result.size <= buds.size and have_own_pegs(result)
  claim every bud in result { buds.has(bud) and is_free(bud.peg(), shoots) }

  var kept = List<Bud>()
  for done, bud in buds {
    invariant kept == survivors(buds[..done], shoots)
    invariant every it in kept { buds[..done].has(it) and is_free(it.peg(), shoots) }
    invariant every it in buds[..done] {
      not is_free(it.peg(), shoots) or any other in kept { other.peg() == it.peg() }
    }

    peg = bud.peg()
    is_taken = shoots.any(shoot => shoot.tip() == peg) or kept.any(other => other.peg() == peg)
    if peg.is_on_wall() and not is_taken { kept.push(bud) }
  }

  kept
}

pub spec fn Tree.fits_tie(self, base: Shoot, heading: Heading) -> Bool {
  fit_on_wall(@shoots.map(shoot => shoot.after_tie(base, heading)))
}

pub spec fn is_after_tie(after: Tree, before: Tree, base: Shoot, heading: Heading) -> Bool {
  after.shoots == before.shoots.map(shoot => shoot.after_tie(base, heading))
    and after.cuts == before.cuts.map(cut => Cut { ..cut, from: cut.from.after_tie(base, heading) })
    and after.notches == survivors(
      before.notches.map(bud => Bud { ..bud, parent: bud.parent.after_tie(base, heading) }),
      after.shoots,
    )
}

// A notch outlives a tie unless its peg is then off the wall, taken, or an earlier notch's.
spec fn survivors(carried: [Bud], shoots: [Shoot]) -> [Bud] {
  last = carried.last() else return []
  earlier = carried[..carried.size - 1]
  survives = is_free(last.peg(), shoots) and every other in earlier { other.peg() != last.peg() }
  if survives { survivors(earlier, shoots) + [last] } else { survivors(earlier, shoots) }
}

fn Shoot.after_tie(self, base: Shoot, heading: Heading) -> Shoot {
  claim result.id == @id and result.born == @born and result.route.size == @route.size
  claim every i in 0..@route.size {
    result.route[i]
      == if @is_in_branch(base) and i == base.route.size - 1 { heading } else { @route[i] }
  }

  var moved = copy self
  if @is_in_branch(base) { moved.route[base.route.size - 1] = heading }
  moved
}

fn share_a_peg(shoots: [Shoot]) -> Bool {
  claim result == any later in 0..shoots.size {
    any earlier in 0..later { shoots[earlier].tip() == shoots[later].tip() }
  }

  tips = shoots.map(shoot => shoot.tip())
  for later, tip in tips {
    if tips[..later].has(tip) { return true }
  }

  false
}
