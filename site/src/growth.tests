import ./forecast { forecast_of }
import ./garden { Garden }
import ./label
import ./sketches { bud_named, named, notch_words, scramble, sketch, with_notches, word, words }
import ./tree { Refusal }

// The shoots that the season would add, in the order that they grow.
fn new_growth(tree: Tree, year: Int) -> Text {
  after = grown(tree, year) else return "no room"
  after.shoots[tree.shoots.size..].map(word).join(" ")
}

test "the first season forks the trunk three ways" { expect new_growth(Tree(), 1) == "uu ul ur" }

test "each shoot above a peg or beside that takes 15 percent of its light" {
  tree = sketch("uu uuu uur uurr")
  expect light_at(tree, Peg { column: 0, wire: 1 }) == 55
  expect light_at(tree, Peg { column: 2, wire: 2 }) == 70
  expect light_at(tree, Peg { column: -2, wire: 1 }) == 100
  expect light_at(tree, Peg { column: 2, wire: 4 }) == 100
}

test "of two buds in like positions, the one in better light grows first" {
  // The right arm runs under the canopy, and the left one is in the open.
  tree = sketch("uR uL uu uuu uuur uuurR uuurRR")
  left = Bud { parent: named(tree, "uL"), heading: :left }
  right = Bud { parent: named(tree, "uR"), heading: :right }
  expect position(left) == position(right)
  expect (pull(tree, left, 2), pull(tree, right, 2)) == (3750, 2062)
}

test "in the same light, a higher bud draws harder than a lower one" {
  tree = sketch("uL uLL uu uuR uuRR")
  low = Bud { parent: named(tree, "uLL"), heading: :left }
  high = Bud { parent: named(tree, "uuRR"), heading: :right }
  expect (pull(tree, low, 2), pull(tree, high, 2)) == (3750, 4500)
}

test "cutting the leader wakes the buds below it" {
  var tree = sketch("uL uR uu uul uur uuu uuul uuur uuuu")
  expect not new_growth(tree, 3).contains("uL") and not new_growth(tree, 3).contains("uR")
  tree.prune(named(tree, "uu"))
  expect new_growth(tree, 3).contains("uLL") and new_growth(tree, 3).contains("uRR")
}

test "cuts are served earliest first, and one that the vigor doesn't reach never wakes a bud" {
  var tree = sketch("uL uLL uLLL uR uRR uRRR uLLLL uRRRR uu uuu uLu uRu")
  for name in ["uLLLL", "uRRRR", "uuu", "uLu"] { tree.prune(named(tree, name)) }
  expect new_growth(tree, 1) == "uLLLl uRRRr uul"
  expect grown(tree, 1)?.cuts == []
}

test "a cut that wakes nothing leaves its unit to a later cut" {
  var tree = sketch("uL uR ul ur uu uLL uLLL uRR uRRR urr urrr")
  for name in ["uu", "uLLL", "uRRR", "urrr"] { tree.prune(named(tree, name)) }
  expect new_growth(tree, 1) == "uLLl uRRr urru"
}

test "a woken bud may take the peg of a cut shoot, if it comes from another fork" {
  var tree = sketch("uL uR ul ur uu uRR uRr")
  for name in ["uu", "uRR"] { tree.prune(named(tree, name)) }
  expect new_growth(tree, 1).starts_with("uRl ")
}

test "notched buds grow first, in the order of their notches, and each takes a unit" {
  expect new_growth(with_notches(Tree(), "uR"), 1) == "uR uu ul"
  expect new_growth(with_notches(Tree(), "uR ur uL"), 1) == "uR ur uL"
  expect grown(with_notches(Tree(), "uR"), 1)?.notches == []
}

test "a cut is served from what the notches leave, and goes without if that's nothing" {
  var tree = sketch("uu ul ull")
  for name in ["ull", "uu"] { tree.prune(named(tree, name)) }
  expect new_growth(with_notches(tree, "uu ull"), 1) == "uu ull ulu"
  expect new_growth(with_notches(tree, "uu ull uR"), 1) == "uu ull uR"
}

test "a notch is refused once every unit of the season has one, until one is taken away" {
  garden = Garden { tree: with_notches(Tree(), "uL ul uu") }
  (fourth, second) = (bud_named(garden.tree, "uR"), bud_named(garden.tree, "ul"))
  expect garden.after_notch(fourth) fails Refusal.no_vigor_left
  expect notch_words(garden.after_notch(second).after_notch(fourth).tree) == "uL uu uR"
  expect Garden { ..garden, year: 2 }.after_notch(fourth).tree.notches.size == 4
}

test "an untended tree spends 3, 4 and then 5 units a year, until the wall is too full" {
  var tree = Tree(), sizes = List<Int>()
  for year in 1..=20 {
    tree = grown(tree, year) else break
    sizes.push(tree.shoots.size)
  }

  expect sizes == [4, 8, 13, 18, 23, 28, 33, 38, 43, 48, 53, 58, 63]
}

// Counts the free pegs that wood could get to, by flooding out from the tree.
fn reachable_room(tree: Tree) -> Int {
  var seen = tree.shoots.map(shoot => shoot.tip()), done = 0
  while done < seen.size {
    for heading in Heading.all {
      peg = seen[done].toward(heading)
      if peg.is_on_wall() and not seen.has(peg) { seen.push(peg) }
    }

    done += 1
  }

  seen.size - tree.shoots.size
}

test "a season is refused only when too few pegs can be reached" (choices: List<(u8, Heading)>) {
  set_time_limit(120s)
  var tree = scramble(choices)
  for year in 1..=14 {
    after = grown(tree, year)
    expect (after is none) == (reachable_room(tree) < vigor(year))
    tree = after else return
  }
}

// A slow model of cuts, notches and seasons. It keeps its own list of the year's cuts, each as the
// id of the shoot that it was made from and the heading of the one that it took. Its notches are a
// shoot's id and a heading too, and its tree is never notched.
data Model {
  tree: Tree = Tree(),
  year: Int = 1,
  cuts: List<(Int, Heading)> = [],
  notches: List<(Int, Heading)> = [],
}

fn Model.parent(self, shoot: Shoot) -> Shoot? { @tree.shoot_at(shoot.fork()) }

fn Model.cut(edit self, shoot: Shoot) {
  @cuts.push(((@parent(shoot) else return).id, shoot.heading()))
  @tree.prune(shoot)
  @cuts = @cuts.filter(cut => @tree.shoot(cut.0) is not none)
  @forget_notches()
}

fn Model.peg_of(self, notch: (Int, Heading)) -> Peg? { @tree.shoot(notch.0)?.tip().toward(notch.1) }

// Keeps the notches that still have a shoot, a free peg of their own and a unit of vigor.
fn Model.forget_notches(edit self) {
  pegs = @notches.map(notch => @peg_of(notch))
  for place in reverse 0..pegs.size {
    is_sound = pegs[place] is some(peg) and @tree.has_room_at(peg) and pegs.find(peg) == place
    if not is_sound or place >= vigor(@year) { _ = @notches.remove(place) }
  }
}

fn Model.press_notch(edit self, notch: (Int, Heading)) {
  if @notches.find(notch) is some(place) {
    _ = @notches.remove(place)
  } else {
    @notches.push(notch)
  }

  @forget_notches()
}

fn Model.free_buds(self, parent: Shoot) -> List<Bud> {
  Heading.all.map(heading => Bud { parent, heading }).filter(bud => @tree.has_room_at(bud.peg()))
}

fn Model.choices_below(self, id: Int) -> List<Bud> {
  var next = copy @tree.shoot(id)
  while next is some(shoot) {
    choices = @free_buds(shoot).filter(bud => not @cuts.has((shoot.id, bud.heading)))
    if not choices.is_empty() { return choices }
    next = @parent(shoot)
  }

  []
}

fn Model.after_season(self) -> Model? {
  var model = copy self, served = 0
  for unit in 0..vigor(@year) {
    var choices = List<Bud>()
    if @notches.get(unit) is some((id, heading)) {
      choices.push(Bud { parent: try @tree.shoot(id), heading })
    }

    while choices.is_empty() and served < @cuts.size {
      choices = model.choices_below(@cuts[served].0)
      served += 1
    }

    if choices.is_empty() {
      choices = model.tree.shoots.flat_map(shoot => model.free_buds(shoot))
    }

    bud = copy try choices.max_by(it => pull(model.tree, it, @year + 1))
    model.tree.sprout(bud.parent, bud.heading, @year + 1)
  }

  Model { tree: model.tree, year: @year + 1 }
}

// A shoot is picked by counting back from the newest, so that many cuts are small.
type Tending = cut(u8) | tie(u8, Heading) | notch(u8, Heading) | reload
type Age = Int where 0 <= it <= 13
type Chores = List<Tending> where it.size <= 12
type Years = List<Chores> where it.size <= 4

// Does the same to the garden and to the model.
fn tend(edit garden: Garden, edit model: Model, tending: Tending) {
  size = model.tree.shoots.size
  match tending {
    :cut(pick) => {
      at = size - 1 - Int(pick) % size
      garden = garden.after_cut(garden.tree.shoots[at]) catch _ { return }
      model.cut(copy model.tree.shoots[at])
    }
    :tie(pick, heading) => {
      at = size - 1 - Int(pick) % size
      garden = garden.after_tie(garden.tree.shoots[at], heading) catch _ { return }
      model.tree.tie(copy model.tree.shoots[at], heading)
      model.forget_notches()
    }
    :notch(pick, heading) => {
      at = size - 1 - Int(pick) % size
      model.press_notch((model.tree.shoots[at].id, heading))
      garden = garden.after_notch(Bud { parent: garden.tree.shoots[at], heading }) catch _ {
        return
      }
    }
    :reload => garden = label.read(label.write(garden)) else panic("it couldn't be read")
  }
}

test "however a tree is tended, a season grows what the model does" (age: Age, years: Years) {
  set_time_limit(120s)
  var garden = Garden {}, model = Model {}
  for chores in List.filled(age, List<Tending>()) + years {
    for tending in chores {
      tend(edit garden, edit model, tending)
      expect forecast_of(garden).notched.map(shoot => some(shoot.tip()))
        == model.notches.map(notch => model.peg_of(notch))
    }

    forecast = forecast_of(garden)
    dotted = forecast.new_shoots().map(word)
    expected = model.after_season() else model
    expect dotted == expected.tree.shoots[model.tree.shoots.size..].map(word)
    expect forecast.is_wall_full == (reachable_room(garden.tree) < vigor(garden.year))
    expect dotted.is_empty() == forecast.is_wall_full

    garden = garden.after_season() else garden
    model = expected
    expect words(garden.tree) == words(model.tree)
  }
}
