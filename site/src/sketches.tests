// A short way for tests to write a tree. A route is a word with a letter for each shoot: L and R
// are level, l and r are slanting, and u is upright.
import ./garden { Garden }
import ./tree { Bud, Shoot, Tree }
import ./wall { Heading }

fn route(word: Str) -> List<Heading> {
  word.bytes.map(letter => Heading.from_letter(letter) else panic("no such heading"))
}

pub fn word(shoot: Shoot) -> Text { shoot.route.map(heading => heading.letter).join("") }

pub fn words(tree: Tree) -> Text { tree.shoots.map(word).join(" ") }

pub fn named(tree: Tree, name: Str) -> Shoot {
  tree.shoots.first_where(shoot => word(shoot) == name) else panic("no such shoot")
}

// The trunk, and then a shoot for each word.
pub fn sketch(names: Str) -> Tree {
  var tree = Tree()
  for name in names.words() {
    tree.sprout(named(tree, name[..name.size - 1]), route(name)[name.size - 1], 1)
  }

  tree
}

// Makes a tree out of generated values, by sprouting wherever there's room.
pub fn scramble(choices: [(u8, Heading)]) -> Tree {
  var tree = Tree()
  for (choice, heading) in choices {
    parent = copy tree.shoots[tree.shoots.size - 1 - Int(choice) % tree.shoots.size]
    if tree.has_room_at(parent.tip().toward(heading)) { tree.sprout(parent, heading, 1) }
  }

  tree
}

// The year's cuts, each as its shoot's word and the letter of the one that it took.
pub fn cut_words(tree: Tree) -> Text {
  tree.cuts.map(cut => "{word(cut.from)}/{cut.heading.letter}").join(" ")
}

// The bud that would grow into the shoot with this word.
pub fn bud_named(tree: Tree, name: Str) -> Bud {
  Bud { parent: named(tree, name[..name.size - 1]), heading: route(name)[name.size - 1] }
}

// The notched buds, each as the word of the shoot that it would grow into.
pub fn notch_words(tree: Tree) -> Text {
  tree.notches.map(bud => "{word(bud.parent)}{bud.heading.letter}").join(" ")
}

// Notches a bud for each word.
pub fn with_notches(take tree: Tree, names: Str) -> Tree {
  for name in names.words() { tree.notch(bud_named(tree, name)) }
  tree
}

pub type Act = season | tie(u8, Heading) | cut(u8) | notch(u8, Heading)

// An act that's refused changes nothing.
pub fn after(garden: Garden, act: Act) -> Garden {
  shoots = garden.tree.shoots
  match act {
    :season => garden.after_season() else garden
    :tie(pick, heading) => garden.after_tie(shoots[Int(pick) % shoots.size], heading) catch _ {
      garden
    }
    :cut(pick) => garden.after_cut(shoots[Int(pick) % shoots.size]) catch _ { garden }
    :notch(pick, heading) => {
      garden.after_notch(Bud { parent: shoots[Int(pick) % shoots.size], heading }) catch _ {
        garden
      }
    }
  }
}

pub fn tended(take garden: Garden, acts: [Act]) -> Garden {
  for act in acts { garden = after(garden, act) }
  garden
}

pub fn aged(take garden: Garden, seasons: Int) -> Garden {
  for _ in 0..seasons {
    garden = garden.after_season() else panic("the wall is full")
  }

  garden
}
