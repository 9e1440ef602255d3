// A tree as text, by how it differs from an earlier one, such as "x1tL2u2r3p1". Every shoot keeps
// its id, since that's what places its leaves.
//
// Each word is a letter or two and then a number. A place counts through the earlier tree's shoots,
// and then on through the new ones.
//
//     x1    The shoot in place 1 is gone, with its branch.
//     tL2   The one in place 2 is tied to the heading L.
//     u2    A new shoot with the heading u grows from the one in place 2. Unless the next words say
//           otherwise, it grew this year, and its id follows that of the place before it.
//     a3    That new shoot is 3 years older.
//     p1    Its id is 1 more, and with m1 it's 1 less.
import ./tree { Shoot, Tree }
import ./wall { Heading, peg_count }

const letters = ascii_set_where(c => c is 'a'..='z' | 'A'..='Z')
const digits = ascii_set("0123456789")

// A shoot without its route, so that it can be tied without moving the rest. `parent` is a place.
data Joint { id: Int, born: Int, parent: Int?, heading: Heading, is_cut: Bool = false }

fn joints_of(tree: Tree) -> List<Joint> {
  tree.shoots.map(shoot => Joint {
    id: shoot.id,
    born: shoot.born,
    parent: tree.shoots.find_where(it => shoot.is_child_of(it)),
    heading: shoot.heading(),
  })
}

// A shoot that's in both trees has to have the same id in each, and no other may.
pub fn write(before: Tree, after: Tree, year: Int) -> Text {
  var text = "", ids = before.shoots.map(shoot => shoot.id)
  (were, are) = (Set.of(ids), Map.of(after.shoots, shoot => (shoot.id, shoot.heading())))
  for place, shoot in before.shoots {
    if are.get(shoot.id) is some(heading) {
      if heading != shoot.heading() { text.add("t{heading.letter}{place}") }
    } else if are.has(parent_id(shoot, before)) {
      text.add("x{place}")
    }
  }

  for shoot in after.shoots {
    if were.has(shoot.id) { continue }
    parent = ids.find(parent_id(shoot, after)) else panic("a shoot comes after its parent")
    text.add("{shoot.heading().letter}{parent}")
    if shoot.born < year { text.add("a{year - shoot.born}") }
    skipped = shoot.id - ids[ids.size - 1] - 1
    if skipped != 0 {
      text.add("{if skipped > 0 { "p" } else { "m" }}{skipped.abs()}")
    }

    ids.push(shoot.id)
  }

  text
}

fn parent_id(shoot: Shoot, tree: Tree) -> Int {
  tree.shoots.first_where(it => shoot.is_child_of(it))?.id else panic("the trunk is in every tree")
}

pub fn read(before: Tree, text: Str, year: Int) -> Tree? {
  var joints = joints_of(before), at = 0
  while at < text.size {
    number_at = text.bytes.skip(at, letters)
    end = text.bytes.skip(number_at, digits)
    number = try text[number_at..end].parse_digits(10)
    if not apply(edit joints, text.bytes[at..number_at], number, before.shoots.size, year) {
      return none
    }

    at = end
  }

  ids = joints.map(joint => joint.id)
  if Set.of(ids).size < ids.size or ids.any(id => id > last_id(year)) { return none }
  Tree.of(shoots_of(joints).sorted_by(shoot => shoot.id))
}

// A season adds fewer shoots than the wall has pegs, so a tree that's within this stays within it.
fn last_id(year: Int) -> Int { peg_count * year }

// Returns false if the word makes no sense here. The first `old_count` joints aren't new.
fn apply(edit joints: List<Joint>, verb: [u8], number: Int, old_count: Int, year: Int) -> Bool {
  newest = joints.size - 1
  (id, born, is_new) = (joints[newest].id, joints[newest].born, newest >= old_count)
  match verb {
    ['x'] if number < old_count => joints[number].is_cut = true
    ['t', letter] if number < old_count => {
      joints[number].heading = Heading.from_letter(letter) else return false
    }
    ['a'] if is_new and number < born => joints[newest].born -= number
    ['p'] if is_new and number <= last_id(year) - id => joints[newest].id += number
    ['m'] if is_new and number < id => joints[newest].id -= number
    [letter] if number <= newest and joints.size - old_count < peg_count => {
      heading = Heading.from_letter(letter) else return false
      joints.push(Joint { id: id + 1, born: year, parent: number, heading })
    }
    else => return false
  }

  true
}

// Those that are still joined to the ground.
fn shoots_of(joints: [Joint]) -> List<Shoot> {
  var routes = Map<Int, List<Heading>>(), shoots = List<Shoot>()
  for place, joint in joints {
    if joint.is_cut { continue }
    var route = List<Heading>()
    if joint.parent is some(parent) { route.extend(routes.get(parent) else continue) }
    route.push(joint.heading)
    routes[place] = route
    shoots.push(Shoot { id: joint.id, route, born: joint.born })
  }

  shoots
}
