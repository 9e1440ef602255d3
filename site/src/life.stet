// The tree's life: the years that are remembered, and then today.
import ./garden { Garden, most_years }
import ./score { loop_ticks }
import ./tree { Shoot, Tree }

pub fn first_year(garden: Garden) -> Int { garden.year - garden.past.size }

// Each year of the life, oldest first, as a garden with today's music.
pub fn years(garden: Garden) -> List<Garden> {
  claim result.size == garden.past.size + 1
  claim every i, then in result {
    then.year == garden.year - garden.past.size + i
      and then.tree == (if i < garden.past.size { garden.past[i].value } else { garden.tree })
      and then.motif == garden.motif
      and then.variety == garden.variety
      and then.tempo == garden.tempo
  }

  List.filled_by(garden.past.size + 1, i => Garden {
    ..garden,
    tree: if i < garden.past.size { garden.past[i].value } else { garden.tree },
    year: first_year(garden) + i,
    past: [],
  })
}

// A past for a tree that came without one.
pub fn past_from_ages(tree: Tree, year: Int) -> List<Frozen<Tree>> {
  count = min(year, most_years) - 1
  complete_in = tree.shoots.map(shoot => latest_year_below(shoot, tree))
  List.filled_by(count, i => {
    var shoots = List<Shoot>()
    for place, shoot in tree.shoots {
      if complete_in[place] <= year - count + i { shoots.push(shoot) }
    }

    Frozen.of(Tree.of(shoots) else panic("a shoot is kept only with the wood that carries it"))
  })
}

// The year by which a shoot had grown, and all of the wood that carries it had too.
fn latest_year_below(shoot: Shoot, tree: Tree) -> Int {
  tree.shoots.filter(it => shoot.is_in_branch(it)).map(it => it.born).max() else shoot.born
}

// One year's loop, in a performance of the life. Its pulse leaves the ground at the tick `start`.
pub data Movement { garden: Garden, start: Int, end: Int }

// The life from one of its years on, played as one piece.
pub fn movements(garden: Garden, from: Int) -> List<Movement> {
  require first_year(garden) <= from <= garden.year
  claim result.size == garden.year - from + 1
  claim every i, movement in result {
    movement.garden == years(garden)[from - first_year(garden) + i]
  }

  claim follow_on(result)

  var found = List<Movement>(), start = 0
  for then in years(garden)[from - first_year(garden)..] {
    end = start + loop_ticks(then.tree, then.motif)
    found.push(Movement { garden: then, start, end })
    start = end
  }

  found
}

// Each is one loop long, and starts just as the last ends.
spec fn follow_on(piece: [Movement]) -> Bool {
  every i, movement in piece {
    movement.start == (if i == 0 { 0 } else { piece[i - 1].end })
      and movement.end == movement.start + loop_ticks(movement.garden.tree, movement.garden.motif)
  }
}

// The place of the latest movement whose pulse has left the ground, or else of the first.
pub fn place_at(piece: [Movement], tick: Int) -> Size {
  claim result == 0 or result < piece.size and piece[result].start <= tick
  claim every later in result + 1..piece.size { tick < piece[later].start }

  piece.find_last_where(movement => movement.start <= tick) else 0
}
