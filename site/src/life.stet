// The tree's life: the years that are remembered, and then today.
import ./garden { Garden, most_years }
import ./score { loop_ticks }
import ./tree { Bud, Shoot, Tree }
import ./wall { Heading }

pub fn first_year(garden: Garden) -> Int { garden.year - garden.past.size }

// Each year of the life, oldest first, as a garden with today's music.
pub fn years(garden: Garden) -> List<Garden> {
  claim result.size == garden.past.size + 1
  claim every i, then in result {
    then.year == garden.year - garden.past.size + i
      and then.tree == (if i < garden.past.size { garden.past[i].value } else { garden.tree })
      and then.motif == garden.motif
      and then.variety == garden.variety
      and then.tempo == garden.tempo
  }

  List.filled_by(garden.past.size + 1, i => Garden {
    ..garden,
    tree: if i < garden.past.size { garden.past[i].value } else { garden.tree },
    year: first_year(garden) + i,
    past: [],
  })
}

// A past for a tree that came without one.
pub fn past_from_ages(tree: Tree, year: Int) -> List<Frozen<Tree>> {
  claim result.size == min(year, 20) - 1

  // Each year has just the shoots that had grown by then, on wood that had too.
  claim every i, then in result {
    then.shoots == tree.shoots.filter(shoot => had_grown(shoot, tree, year - result.size + i))
  }

  count = min(year, most_years) - 1
  List.filled_by(count, i => Frozen.of(grown_by(tree, year - count + i)))
}

spec fn had_grown(shoot: Shoot, tree: Tree, year: Int) -> Bool {
  every lower in tree.shoots { not shoot.is_in_branch(lower) or lower.born <= year }
}

fn grown_by(tree: Tree, year: Int) -> Tree {
  claim result.shoots == tree.shoots.filter(shoot => had_grown(shoot, tree, year))

  shoots = tree.shoots.filter(
    shoot => not tree.shoots.any(base => base.born > year and shoot.is_in_branch(base))
  )
  Tree.of(shoots) else panic("a shoot is kept only with the wood that carries it")
}

// One year's loop, in a performance of the life. Its pulse leaves the ground at the tick `start`.
pub data Movement { garden: Garden, start: Int, end: Int }

// The life from one of its years on, played as one piece.
pub fn movements(garden: Garden, from: Int) -> List<Movement> {
  require first_year(garden) <= from <= garden.year
  claim result.size == garden.year - from + 1
  claim every i, movement in result {
    movement.garden == years(garden)[from - first_year(garden) + i]
  }

  claim follow_on(result)

  var found = List<Movement>(), start = 0
  for then in years(garden)[from - first_year(garden)..] {
    // Each year starts when all of those before it have ended.
    invariant follow_on(found) and start == (found.last()?.end else 0)
    invariant every earlier in found { earlier.end <= start }

    end = start + loop_ticks(then.tree, then.motif)
    found.push(Movement { garden: then, start, end })
    start = end
  }

  found
}

// Each is one loop long, and starts just as the last ends, so none overlaps another.
spec fn follow_on(piece: [Movement]) -> Bool {
  every i, movement in piece {
    movement.start == (if i == 0 { 0 } else { piece[i - 1].end })
      and movement.end == movement.start + loop_ticks(movement.garden.tree, movement.garden.motif)
      and every earlier in 0..i { piece[earlier].end <= movement.start }
  }
}

// The place of the latest movement whose pulse has left the ground, or else of the first.
pub fn place_at(piece: [Movement], tick: Int) -> Size {
  claim result == 0 or result < piece.size and piece[result].start <= tick
  claim every later in result + 1..piece.size { tick < piece[later].start }

  piece.find_last_where(movement => movement.start <= tick) else 0
}

// From a year's pulse to the next one's, that's the year that is picked to be shown.
pub proof fn each_year_has_its_turn(piece: [Movement], place: Int, tick: Int) {
  require follow_on(piece) and 0 <= place < piece.size
  require piece[place].start <= tick < piece[place].end
  claim place_at(piece, tick) == place
}

// Whatever is tied, notched or cut, and when a season passes, an earlier year that's still in the
// life has the wood that it had.
pub proof fn the_past_never_changes(garden: Garden, later: Garden, shoot: Shoot, heading: Heading) {
  require later == garden.after_season()
    or (garden.after_tie(shoot, heading) succeeds and later == garden.after_tie(shoot, heading))
    or (not shoot.is_trunk() and later == garden.after_cut(shoot))
    or (garden.after_notch(Bud { parent: shoot, heading }) succeeds
      and later == garden.after_notch(Bud { parent: shoot, heading }))
  require years(garden) returns _ and years(later) returns _
  claim every then in years(garden) {
    every again in years(later) {
      if again.year == then.year and then.year < later.year {
        again.tree.shoots == then.tree.shoots
      }
    }
  }
}
