// A garden as one line of text, for links and for saving, such as
// "2.comice.andante.0x12.u-0u2-0L2".
//
// Its parts are the year, the variety, the tempo, the motif with x for a rest, and the shoots. The
// trunk is just its heading's letter. Each other shoot is its parent's place in the list, its
// letter, and the year in which it grew.
//
// If any cuts are waiting for the season, they're a sixth part, such as ".0r-1u". Each is the place
// of the shoot that it was made from, and the letter of the one that it took.
import ./garden { Garden, Tempo }
import ./motif { Degree, Motif }
import ./tree { Cut, Shoot, Tree }
import ./tuning { Variety }
import ./wall { Heading, peg_count }

// A year near the largest Int couldn't be followed. A link can name any year up to its limit, so a
// save has room for more seasons after that than anybody will let pass.
const last_linked_year = 1_000_000_000
const last_year = 2 * last_linked_year

pub fn write(garden: Garden) -> Text {
  steps = garden.motif.steps.map(step => if step is some(degree) { "{degree}" } else { "x" })
  shoots = garden.tree.shoots.map(shoot => write_shoot(shoot, garden.tree))
  cuts = garden.tree.cuts.map(cut => write_cut(cut, garden.tree))
  "{garden.year}.{garden.variety.name}.{garden.tempo.name}.{steps.join("")}.{shoots.join("-")}"
    + (if cuts.is_empty() { "" } else { ".{cuts.join("-")}" })
}

fn write_shoot(shoot: Shoot, tree: Tree) -> Text {
  parent = tree.shoots.find_where(it => shoot.is_child_of(it)) else return shoot.heading().letter
  "{parent}{shoot.heading().letter}{shoot.born}"
}

fn write_cut(cut: Cut, tree: Tree) -> Text {
  from = tree.shoots.find(cut.from) else panic("a cut's shoot is on the tree")
  "{from}{cut.heading.letter}"
}

// The tree is grown again shoot by shoot, so no text can describe one that breaks its rules.
pub fn read(text: Str) -> Garden? {
  parts = text.split('.').list()
  [year_text, variety, tempo, steps, shoots, ..] = parts else return none
  year = try year_text.parse_digits(10)
  if not 1 <= year <= last_year { return none }
  if parts.size > 6 { return none }
  tree = try read_tree(shoots, year)
  Garden {
    tree: if parts.get(5) is some(cuts) { try with_cuts(tree, cuts) } else { tree },
    year,
    motif: try read_motif(steps),
    variety: try Variety.from_name(variety),
    tempo: try Tempo.from_name(tempo),
  }
}

pub fn read_link(text: Str) -> Garden? {
  garden = try read(text)
  if garden.year <= last_linked_year { garden } else { none }
}

fn read_motif(text: Str) -> Motif? {
  var steps = List<Degree?>()
  for letter in text.bytes {
    steps.push(if letter == 'x' { none } else { try Degree.of(try letter.to_digit(10)) })
  }

  Motif.from(steps)
}

fn read_tree(text: Str, year: Int) -> Tree? {
  words = text.split('-').list()
  [letter] = (try words.first()).bytes else return none
  var tree = Tree()
  tree.tie(copy tree.shoots[0], try Heading.from_letter(letter)) catch _ { return none }
  for word in words[1..] {
    at = try word.bytes.find_where(byte => not byte.is_digit())
    heading = try Heading.from_letter(word[at])
    parent = copy try tree.shoots.get(try word[..at].parse_digits(10))
    born = try word[at + 1..].parse_digits(10)
    if not 1 <= born <= year { return none }
    tree.sprout(parent, heading, born) catch _ { return none }
  }

  tree
}

fn with_cuts(take tree: Tree, text: Str) -> Tree? {
  words = text.split('-').list()

  // Each cut took at least one shoot, and all of those were on the wall when the year began.
  if tree.shoots.size + words.size > peg_count { return none }
  for word in words {
    at = try word.bytes.find_where(byte => not byte.is_digit())
    [letter] = word.bytes[at..] else return none
    from = copy try tree.shoots.get(try word[..at].parse_digits(10))
    tree.recall_cut(Cut { from, heading: try Heading.from_letter(letter) }) catch _ { return none }
  }

  tree
}
