// All that a gardener has made: the tree, its age, its past and its music.
import ./growth
import ./motif { Motif, first_motif }
import ./room { has_room_for }
import ./tree { Bud, Refusal, Shoot, Tree, is_after_tie, records_cut }
import ./tuning { Variety }
import ./wall { Heading }

pub table Tempo | label: Str | tick_ms: F64 {
  adagio        | "Adagio"   | 170.0
  andante       | "Andante"  | 125.0
  allegro       | "Allegro"  | 90.0
}

// How many years a life has at most, counting today.
pub const most_years = 20

// The coming season has a unit of vigor for every notch.
pub data Garden {
  tree: Tree = Tree(),
  year: Int = 1,
  // The tree as it was left in each of the years just before this one, oldest first.
  past: List<Frozen<Tree>> = [],
  motif: Motif = first_motif,
  variety: Variety = :comice,
  tempo: Tempo = :andante,
} where tree.notches.size <= growth.vigor(year)

// The garden a year from now, or none if the wall has no room for all of the season's growth.
pub fn Garden.after_season(self) -> Garden? {
  claim if result is some(next) {
    next.year == @year + 1
      and next.tree.shoots.size == @tree.shoots.size + growth.vigor(@year)
      and next.tree.shoots[..@tree.shoots.size] == @tree.shoots
  }

  // The page's season is the one that growth's claims are about, and it leaves the music alone.
  claim (result is none) == not has_room_for(growth.vigor(@year), @tree)
  claim if result is some(next) {
    next.tree == growth.grown(@tree, @year)
      and identical(next, Garden { ..self, tree: next.tree, year: next.year, past: next.past })
  }

  // The tree is remembered as it was left. The other years stay as they were, while there's room.
  claim if result is some(next) {
    kept = min(@past.size, 18)
    next.past.size == kept + 1
      and next.past[..kept] == @past[@past.size - kept..]
      and next.past[kept].shoots == @tree.shoots
      and next.past[kept].notches.is_empty()
  }

  tree = try growth.grown(@tree, @year)
  var left = copy @tree
  left.forget_cuts_and_notches()
  past = @past[max(@past.size - (most_years - 2), 0)..] + [Frozen.of(left)]
  Garden { ..self, tree, year: @year + 1, past }
}

pub fn Garden.after_tie(self, shoot: Shoot, heading: Heading) -> Garden {
  claim succeeds == @tree.fits_tie(shoot, heading)
  claim if succeeds {
    is_after_tie(result.tree, @tree, shoot, heading)
      and identical(result, Garden { ..self, tree: result.tree })
  }

  var tree = copy @tree
  tree.tie(shoot, heading)
  Garden { ..self, tree }
}

pub fn Garden.can_tie(self, shoot: Shoot, heading: Heading) -> Bool {
  _ = @after_tie(shoot, heading) catch _ { return false }
  true
}

pub fn Garden.after_cut(self, base: Shoot) -> Garden {
  claim fails == base.is_trunk()
  claim if succeeds {
    result.tree.shoots == @tree.shoots.filter(shoot => not shoot.is_in_branch(base))
      and identical(result, Garden { ..self, tree: result.tree })
  }

  claim if succeeds and @tree.shoots.has(base) { records_cut(result.tree, @tree, base) }
  claim if succeeds {
    result.tree.notches == @tree.notches.filter(bud => not bud.parent.is_in_branch(base))
  }

  var tree = copy @tree
  tree.prune(base)
  Garden { ..self, tree }
}

// Notches the bud, or takes its notch away if it has one.
pub fn Garden.after_notch(self, bud: Bud) -> Garden {
  spec is_notched = @tree.notches.has(bud)
  spec has_vigor = @tree.notches.size < growth.vigor(@year)
  claim succeeds == (is_notched or @tree.fits_notch(bud) and has_vigor)
  claim if succeeds {
    result.tree.notches
      == if is_notched { @tree.notches.filter(it => it != bud) } else { @tree.notches + [bud] }
  }

  claim if succeeds {
    result.tree.shoots == @tree.shoots
      and result.tree.cuts == @tree.cuts
      and identical(result, Garden { ..self, tree: result.tree })
  }

  var tree = copy @tree
  if tree.notches.has(bud) { tree.remove_notch(bud) } else { tree.notch(bud) }
  if growth.spare_vigor(tree, @year) < 0 { fail Refusal.no_vigor_left }
  Garden { ..self, tree }
}

pub fn Garden.can_notch(self, bud: Bud) -> Bool {
  _ = @after_notch(bud) catch _ { return false }
  true
}

pub fn Garden.seconds(self, ticks: Int) -> F64 { F64(ticks) * @tempo.tick_ms / 1000.0 }
