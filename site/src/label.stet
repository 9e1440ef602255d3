// A garden as one line of text, for links and for saving, such as
// "2.comice.andante.0x12.u-0u2-0L2".
//
// Its parts are the year, the variety, the tempo, the motif with x for a rest, and the shoots. The
// trunk is just its heading's letter. Each other shoot is its parent's place in the list, its
// letter, and the year in which it grew.
import ./garden { Garden, Tempo }
import ./motif { Degree, Motif }
import ./tree { Shoot, Tree }
import ./tuning { Variety }
import ./wall { Heading }

// Nobody will let this many seasons pass, and a year near the largest Int couldn't be followed.
const last_year = 1_000_000_000

pub fn write(garden: Garden) -> Text {
  steps = garden.motif.steps.map(step => if step is some(degree) { "{degree}" } else { "x" })
  shoots = garden.tree.shoots.map(shoot => write_shoot(shoot, garden.tree))
  "{garden.year}.{garden.variety.name}.{garden.tempo.name}.{steps.join("")}.{shoots.join("-")}"
}

fn write_shoot(shoot: Shoot, tree: Tree) -> Text {
  parent = tree.shoots.find_where(it => shoot.is_child_of(it)) else return shoot.heading().letter
  "{parent}{shoot.heading().letter}{shoot.born}"
}

// The tree is grown again shoot by shoot, so no text can describe one that breaks its rules.
pub fn read(text: Str) -> Garden? {
  [year_text, variety, tempo, steps, shoots] = text.split('.').list() else return none
  year = try year_text.parse_digits(10)
  if not 1 <= year <= last_year { return none }
  Garden {
    tree: try read_tree(shoots, year),
    year,
    motif: try read_motif(steps),
    variety: try Variety.from_name(variety),
    tempo: try Tempo.from_name(tempo),
  }
}

fn read_motif(text: Str) -> Motif? {
  var steps = List<Degree?>()
  for letter in text.bytes {
    steps.push(if letter == 'x' { none } else { try Degree.of(try letter.to_digit(10)) })
  }

  Motif.from(steps)
}

fn read_tree(text: Str, year: Int) -> Tree? {
  words = text.split('-').list()
  [letter] = (try words.first()).bytes else return none
  var tree = Tree()
  tree.tie(copy tree.shoots[0], try Heading.from_letter(letter)) catch _ { return none }
  for word in words[1..] {
    at = try word.bytes.find_where(byte => not byte.is_digit())
    heading = try Heading.from_letter(word[at])
    parent = copy try tree.shoots.get(try word[..at].parse_digits(10))
    born = try word[at + 1..].parse_digits(10)
    if not 1 <= born <= year { return none }
    tree.sprout(parent, heading, born) catch _ { return none }
  }

  tree
}
