// A garden as one line of text, for links and for saving, such as
// "life.2.comice.andante.0x12.yyu0L0.end". It has a word at each end, so that no part of it can
// pass for a label.
//
// Between those are the year, the variety, the tempo, the motif with x for a rest, and the life.
// That has a y for each year, oldest first, and then the tree's changes since the year before. The
// first year's are from a seedling.
//
// If any cuts are waiting for the season, they're a sixth part, such as ".0r-1u". Each is the place
// of the shoot that it was made from, and the letter of the one that it took.
//
// If any buds are notched, they're the last part, such as ".n0L-3u". After the n, each is the place
// of its shoot and the letter of its heading. Both lists have the earliest first.
//
// An older label, such as "2.comice.andante.0x12.u-0u2-0L2", has neither word, and lists its
// shoots. The trunk is just its heading's letter. Each other shoot is its parent's place in the
// list, its letter, and the year in which it grew. It may have cuts, but no notches.
import ./changes
import ./garden { Garden, Tempo, most_years }
import ./growth { spare_vigor }
import ./life { past_from_ages }
import ./motif { Degree, Motif }
import ./tree { Bud, Cut, Shoot, Tree }
import ./tuning { Variety }
import ./wall { Heading, peg_count }

// A year near the largest Int couldn't be followed. A link can name any year up to its limit, so a
// save has room for more seasons after that than anybody will let pass.
const last_linked_year = 1_000_000_000
const last_year = 2 * last_linked_year

const opening = "life."
const ending = ".end"

pub fn write(garden: Garden) -> Text {
  steps = garden.motif.steps.map(step => if step is some(degree) { "{degree}" } else { "x" })
  life = write_life(garden)
  cuts = garden.tree.cuts.map(cut => write_mark(cut.from, cut.heading, garden.tree))
  notches = garden.tree.notches.map(bud => write_mark(bud.parent, bud.heading, garden.tree))
  "{opening}{garden.year}.{garden.variety.name}.{garden.tempo.name}.{steps.join("")}.{life}"
    + (if cuts.is_empty() { "" } else { ".{cuts.join("-")}" })
    + (if notches.is_empty() { "" } else { ".n{notches.join("-")}" })
    + ending
}

fn write_life(garden: Garden) -> Text {
  var text = "", before = Frozen.of(Tree())
  for i, tree in garden.past {
    text.add("y{changes.write(before.value, tree.value, garden.year - garden.past.size + i)}")
    before = tree
  }

  "{text}y{changes.write(before.value, garden.tree, garden.year)}"
}

// A cut or a notch.
fn write_mark(shoot: Shoot, heading: Heading, tree: Tree) -> Text {
  place = tree.shoots.find(shoot) else panic("a cut's or a notch's shoot is on the tree")
  "{place}{heading.letter}"
}

// Only a tree's own methods can make one, so no text can describe one that breaks its rules.
pub fn read(text: Str) -> Garden? {
  rest = text.strip_prefix(opening) else return read_older(text)
  read_current(try rest.strip_suffix(ending))
}

fn read_current(text: Str) -> Garden? {
  parts = text.split('.').list()
  [year, variety, tempo, motif, life, ..] = parts else return none
  garden = try with_life(try seedling(year, variety, tempo, motif), life)
  match parts[5..] {
    [] => garden
    [notches] if notches.starts_with("n") => with_notches(garden, notches)
    [cuts] => with_cuts(garden, cuts)
    [cuts, notches] => with_notches(try with_cuts(garden, cuts), notches)
    else => none
  }
}

fn read_older(text: Str) -> Garden? {
  parts = text.split('.').list()
  [year, variety, tempo, motif, shoots, ..] = parts else return none
  garden = try with_shoots(try seedling(year, variety, tempo, motif), shoots)
  match parts[5..] {
    [] => garden
    [cuts] => with_cuts(garden, cuts)
    else => none
  }
}

// The label as it would be written today. This is none for an older one that can't be read.
pub fn renewed(text: Str) -> Text? {
  if text.starts_with(opening) { text } else { read(text).map(write) }
}

pub fn read_link(text: Str) -> Garden? {
  garden = try read(text)
  if garden.year <= last_linked_year { garden } else { none }
}

// A garden with the year and the music that both kinds of label start with.
fn seedling(year_text: Str, variety: Str, tempo: Str, motif: Str) -> Garden? {
  year = try year_text.parse_digits(10)
  if not 1 <= year <= last_year { return none }
  Garden {
    year,
    motif: try read_motif(motif),
    variety: try Variety.from_name(variety),
    tempo: try Tempo.from_name(tempo),
  }
}

fn read_motif(text: Str) -> Motif? {
  var steps = List<Degree?>()
  for letter in text.bytes {
    steps.push(if letter == 'x' { none } else { try Degree.of(try letter.to_digit(10)) })
  }

  Motif.from(steps)
}

fn with_life(take garden: Garden, text: Str) -> Garden? {
  years = (try text.strip_prefix("y")).split('y').list()
  if years.size > min(garden.year, most_years) { return none }
  var past = List<Frozen<Tree>>(), tree = Tree()
  for i, changed in years {
    next = try changes.read(tree, changed, garden.year - (years.size - 1 - i))
    if i > 0 { past.push(Frozen.of(tree)) }
    tree = next
  }

  Garden { ..garden, tree, past }
}

// An older label has no life, so it's given one from its shoots' ages.
fn with_shoots(take garden: Garden, text: Str) -> Garden? {
  words = text.split('-').list()
  [letter] = (try words.first()).bytes else return none
  var tree = Tree()
  tree.tie(copy tree.shoots[0], try Heading.from_letter(letter)) catch _ { return none }
  for word in words[1..] {
    at = try word.bytes.find_where(byte => not byte.is_digit())
    heading = try Heading.from_letter(word[at])
    parent = copy try tree.shoots.get(try word[..at].parse_digits(10))
    born = try word[at + 1..].parse_digits(10)
    if not 1 <= born <= garden.year { return none }
    tree.sprout(parent, heading, born) catch _ { return none }
  }

  past = past_from_ages(tree, garden.year)
  Garden { ..garden, tree, past }
}

fn with_cuts(take garden: Garden, text: Str) -> Garden? {
  words = text.split('-').list()

  // Each cut took at least one shoot, and all of those were on the wall when the year began.
  if garden.tree.shoots.size + words.size > peg_count { return none }
  var tree = copy garden.tree
  for word in words {
    (from, heading) = try read_mark(word, tree)
    tree.recall_cut(Cut { from, heading }) catch _ { return none }
  }

  Garden { ..garden, tree }
}

fn with_notches(take garden: Garden, text: Str) -> Garden? {
  var tree = copy garden.tree
  for word in (try text.strip_prefix("n")).split('-') {
    (parent, heading) = try read_mark(word, tree)
    tree.notch(Bud { parent, heading }) catch _ { return none }
  }

  if spare_vigor(tree, garden.year) < 0 { none } else { Garden { ..garden, tree } }
}

fn read_mark(word: Str, tree: Tree) -> (Shoot, Heading)? {
  at = try word.bytes.find_where(byte => not byte.is_digit())
  [letter] = word.bytes[at..] else return none
  (try tree.shoots.get(try word[..at].parse_digits(10)), try Heading.from_letter(letter))
}
