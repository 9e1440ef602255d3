// The rule for how buds compete for a unit of vigor, as growth's claims state it. None of this is
// run. `shoots` are those on the wall at that point in the season.
import ./growth { light_under }
import ./tree { Shoot }
import ./wall { Heading, Peg }

pub spec fn is_free(peg: Peg, shoots: [Shoot]) -> Bool {
  peg.is_on_wall() and not shoots.any(shoot => shoot.tip() == peg)
}

// How hard the bud at the tip of `parent` draws, for a shoot that would be born in `year`.
pub spec fn draw(parent: Shoot, heading: Heading, year: Int, shoots: [Shoot]) -> Int {
  opaque

  light = light_under(shoots, parent.tip().toward(heading))
  rivals = shoots.count(shoot => shoot.is_child_of(parent))
  favor = (parent.tip().wire + 4) * bearing(parent.heading(), heading)
  light * favor / (rivals + if parent.born == year { 22 } else { 2 })
}

// A bud's steepness counts 5, 4 or 3, and how little it turns from its shoot 5, 3 or 1.
pub spec fn bearing(from: Heading, to: Heading) -> Int {
  steepness = if to.across == 0 { 5 } else if to.rise == 1 { 4 } else { 3 }
  if from == to { return steepness * 5 }
  if Int(from) == Int(to) + 1 or Int(to) == Int(from) + 1 { steepness * 3 } else { steepness }
}

// No bud with a free peg draws harder than this one.
pub spec fn draws_hardest(parent: Shoot, heading: Heading, year: Int, shoots: [Shoot]) -> Bool {
  every other in shoots {
    every way: Heading {
      not is_free(other.tip().toward(way), shoots)
        or draw(other, way, year, shoots) <= draw(parent, heading, year, shoots)
    }
  }
}

// The last of `shoots` grew from the bud that drew hardest.
pub spec fn last_was_strongest(shoots: [Shoot]) -> Bool {
  opaque

  last = shoots.last() else return false
  earlier = shoots[..shoots.size - 1]
  any parent in earlier {
    last.is_child_of(parent) and draws_hardest(parent, last.heading(), last.born, earlier)
  }
}

// Each of `shoots` after the first `served` grew in its turn from the bud that drew hardest.
pub spec fn shares_the_rest(served: Int, shoots: [Shoot]) -> Bool {
  every size in 1..=shoots.size { size <= served or last_was_strongest(shoots[..size]) }
}

// The promise as a gardener would put it. Of two buds that are otherwise alike, the one that's
// lower or in more shade never draws harder.
pub proof fn light_and_height_never_weaken(
  better: Shoot,
  worse: Shoot,
  heading: Heading,
  year: Int,
  shoots: [Shoot],
) {
  require better.heading() == worse.heading() and better.born == worse.born
  require shoots.count(it => it.is_child_of(better)) == shoots.count(it => it.is_child_of(worse))
  require better.tip().is_on_wall() and worse.tip().is_on_wall()
  require better.tip().wire >= worse.tip().wire
  require light_under(shoots, better.tip().toward(heading))
    >= light_under(shoots, worse.tip().toward(heading))
  claim draw(better, heading, year, shoots) >= draw(worse, heading, year, shoots)
}
