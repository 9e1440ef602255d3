// All that a gardener has made: the tree, its age and its music.
import ./growth
import ./motif { Motif, first_motif }
import ./tree { Tree }
import ./tuning { Variety }

pub table Tempo | label: Str | tick_ms: F64 {
  adagio        | "Adagio"   | 170.0
  andante       | "Andante"  | 125.0
  allegro       | "Allegro"  | 90.0
}

pub data Garden {
  tree: Tree = Tree(),
  year: Int = 1,
  motif: Motif = first_motif,
  variety: Variety = :comice,
  tempo: Tempo = :andante,
}

// The garden a year from now, or none if the wall has no room for all of the season's growth.
pub fn Garden.after_season(self) -> Garden? {
  claim if result is some(next) {
    next.year == @year + 1
      and next.tree.shoots.size == @tree.shoots.size + growth.vigor(@year)
      and next.tree.shoots[..@tree.shoots.size] == @tree.shoots
  }

  Garden { ..self, tree: try growth.grown(@tree, @year), year: @year + 1 }
}
