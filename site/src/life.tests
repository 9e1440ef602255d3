import ./forms { Form }
import ./label
import ./sketches { Act, after, named, words }
import ./wall { Heading }

fn sizes(garden: Garden) -> List<Int> { years(garden).map(it => it.tree.shoots.size) }

fn opened(text: Str) -> Garden { label.read_link(text) else panic("it couldn't be read") }

fn aged(take garden: Garden, seasons: Int) -> Garden {
  for _ in 0..seasons {
    garden = garden.after_season() else panic("the wall is full")
  }

  garden
}

fn with_leader_cut_in_year_4() -> Garden {
  garden = aged(Garden {}, 3)
  aged(garden.after_cut(named(garden.tree, "uu")), 1)
}

fn with_arm_tied_in_year_3() -> Garden {
  garden = aged(Garden {}, 2)
  aged(garden.after_tie(named(garden.tree, "ur"), :right), 2)
}

test "each year is remembered as it was left, after its cuts" {
  expect sizes(Garden {}) == [1] and sizes(aged(Garden {}, 3)) == [1, 4, 8, 13]
  life = with_leader_cut_in_year_4()
  expect sizes(life) == [1, 4, 8, 10, 15]
  expect years(life).filter(it => it.tree.shoot(1) is not none).map(it => it.year) == [2, 3]
}

test "a tie shows from its own year on" {
  headings = years(with_arm_tied_in_year_3()).map(it => it.tree.shoot(3)?.heading().letter else "")
  expect headings == ["", "r", "R", "R", "R"]
}

test "a trained tree and an older link get a life from their shoots' ages" {
  expect sizes(Form.espalier.garden()) == [1, 4, 9, 16, 25, 36, 36]

  // The last shoot is dated before the wood that carries it.
  expect sizes(opened("5.bosc.allegro.0x12.u-0u4-1u2")) == [1, 1, 1, 3, 3]
}

test "a life from ages is as the tree was tied on opening, whatever is tied later" {
  garden = opened("3.bosc.allegro.0x12.r-0L2")
  tied = garden.after_tie(named(garden.tree, "rL"), :up)
  expect years(tied).map(it => words(it.tree)) == ["r", "r rL", "r ru"]
}

test "a life is the latest 20 years" {
  garden = opened("30.comice.andante.0312.u")
  expect first_year(garden) == 11 and sizes(garden) == List.filled(20, 1)
  expect first_year(aged(garden, 1)) == 12 and sizes(aged(garden, 1)) == List.filled(19, 1) + [6]
}

// Each shoot as its id, its route and its year.
type Wood = List<(Int, List<Heading>, Int)>

fn wood(shoots: [Shoot]) -> Wood { shoots.map(it => (it.id, it.route, it.born)) }

// What had grown by a year, found by dropping shoots until each that's left has its parent.
fn grown_by(tree: Tree, year: Int) -> Wood {
  var left = tree.shoots.filter(it => it.born <= year)
  for _ in tree.shoots {
    left = left.filter(shoot => shoot.is_trunk() or left.any(it => it.tip() == shoot.fork()))
  }

  wood(left)
}

type Year = Int where 1 <= it <= 30

test "however a tree is opened, tended and reloaded, its life is what a diary would say" (
  year: Year,
  shoots: List<(u8, Heading, Year)>,
  acts: List<(Act, Bool)>,
) {
  set_time_limit(120s)
  var text = "{year}.bosc.allegro.0x12.u", size = 1
  for (pick, heading, born) in shoots {
    longer = "{text}-{size - 1 - Int(pick) % size}{heading.letter}{min(born, year)}"
    if label.read(longer) is none { continue }
    text = longer
    size += 1
  }

  var garden = opened(text)
  var diary = List.filled_by(year - 1, i => (i + 1, grown_by(garden.tree, i + 1)))
  for (act, is_reloaded) in acts {
    next = after(garden, act)
    if next.year > garden.year { diary.push((garden.year, wood(garden.tree.shoots))) }
    garden = if is_reloaded { opened(label.write(next)) } else { next }
    expect years(garden).map(it => (it.year, wood(it.tree.shoots)))
      == diary[max(diary.size - 19, 0)..] + [(garden.year, wood(garden.tree.shoots))]
  }
}
