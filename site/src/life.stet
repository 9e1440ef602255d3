// The tree's life: the years that are remembered, and then today.
import ./garden { Garden, most_years }
import ./tree { Shoot, Tree }

pub fn first_year(garden: Garden) -> Int { garden.year - garden.past.size }

// Each year of the life, oldest first, as a garden with today's music.
pub fn years(garden: Garden) -> List<Garden> {
  claim result.size == garden.past.size + 1
  claim every i, then in result {
    then.year == garden.year - garden.past.size + i
      and then.tree == (if i < garden.past.size { garden.past[i].value } else { garden.tree })
      and then.motif == garden.motif
      and then.variety == garden.variety
      and then.tempo == garden.tempo
  }

  List.filled_by(garden.past.size + 1, i => Garden {
    ..garden,
    tree: if i < garden.past.size { garden.past[i].value } else { garden.tree },
    year: first_year(garden) + i,
    past: [],
  })
}

// A past for a tree that came without one.
pub fn past_from_ages(tree: Tree, year: Int) -> List<Frozen<Tree>> {
  count = min(year, most_years) - 1
  complete_in = tree.shoots.map(shoot => latest_year_below(shoot, tree))
  List.filled_by(count, i => {
    var shoots = List<Shoot>()
    for place, shoot in tree.shoots {
      if complete_in[place] <= year - count + i { shoots.push(shoot) }
    }

    Frozen.of(Tree.of(shoots) else panic("a shoot is kept only with the wood that carries it"))
  })
}

// The year by which a shoot had grown, and all of the wood that carries it had too.
fn latest_year_below(shoot: Shoot, tree: Tree) -> Int {
  tree.shoots.filter(it => shoot.is_in_branch(it)).map(it => it.born).max() else shoot.born
}
