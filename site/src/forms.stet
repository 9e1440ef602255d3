// Trees that are already trained, to listen to and to go on from.
import ./garden { Garden, Tempo }
import ./life { past_from_ages }
import ./motif { Motif }
import ./tree { Tree }
import ./tuning { Variety }
import ./wall { Heading, end_of }

pub table Form | label: Str   | about: Str                                   | variety: Variety | tempo: Tempo {
  espalier     | "Espalier"   | "Slow tiers under a quick stem"              | :comice          | :andante
  fan          | "Fan"        | "A crowd of voices, close behind each other" | :bosc            | :andante
  candelabra   | "Candelabra" | "Five spires that rise in turn"              | :comice          | :allegro
  windswept    | "Windswept"  | "Two sides that never agree"                 | :nashi           | :adagio
}

// The route to each tip, in the headings' letters.
table tips(form: Form) -> Str {
  :espalier   => "uLLLLL uRRRRR uuLLLL uuRRRR uuuLLL uuuRRR uuuuLL uuuuRR uuuuuL uuuuuR uuuuuu"
  :fan        => "uLLlLL uRRrRR ulllll urrrrr ulllLL urrrRR uululu uururu uuuuuu uuuulu uuuuru"
  :candelabra => "uLLLLuuuu uRRRRuuuu uuLLuuuu uuRRuuuu uuuuuu"
  :windswept  => "uLLLl ululLL uluurRRRr urRRRR urrRRr urruR uRRR"
}

table tune(form: Form) -> Motif {
  :espalier   => Motif { steps: [0, 2, 3, 1] }
  :fan        => Motif { steps: [3, 2, 0, none, 1] }
  :candelabra => Motif { steps: [0, 1, 2, 4, 3, none] }
  :windswept  => Motif { steps: [3, 4, none, 2] }
}

// Each shoot is dated as if its line had grown by one shoot a year.
pub fn Form.garden(self) -> Garden {
  var tree = Tree(), year = 1
  for word in tips(self).words() {
    route = word.bytes.map(letter => Heading.from_letter(letter) else panic("no such heading"))
    for depth in 1..route.size {
      if tree.shoots.any(shoot => shoot.route == route[..depth + 1]) { continue }
      parent = tree.shoot_at(end_of(route[..depth])) else panic("a route starts at the trunk")
      tree.sprout(parent, route[depth], depth + 1) catch _ { panic("a form fits on the wall") }
    }

    year = max(year, route.size + 1)
  }

  past = past_from_ages(tree, year)
  Garden { tree, year, past, motif: tune(self), variety: @variety, tempo: @tempo }
}

test "every form has a voice for each of its tips, and room to go on growing" (form: Form) {
  garden = form.garden()
  tip_count = garden.tree.shoots.count(shoot => garden.tree.child_count(shoot) == 0)
  expect tip_count == tips(form).words().list().size and garden.after_season() is not none
}
