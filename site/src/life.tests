import ./forms { Form }
import ./label
import ./motif { Motif }
import ./performance { cues }
import ./sketches { Act, after, aged, named, words }
import ./wall { Heading }

fn sizes(garden: Garden) -> List<Int> { years(garden).map(it => it.tree.shoots.size) }

fn opened(text: Str) -> Garden { label.read_link(text) else panic("it couldn't be read") }

fn with_leader_cut_in_year_4() -> Garden {
  garden = aged(Garden {}, 3)
  aged(garden.after_cut(named(garden.tree, "uu")), 1)
}

fn with_arm_tied_in_year_3() -> Garden {
  garden = aged(Garden {}, 2)
  aged(garden.after_tie(named(garden.tree, "ur"), :right), 2)
}

test "each year is remembered as it was left, after its cuts" {
  expect sizes(Garden {}) == [1] and sizes(aged(Garden {}, 3)) == [1, 4, 8, 13]
  life = with_leader_cut_in_year_4()
  expect sizes(life) == [1, 4, 8, 10, 15]
  expect years(life).filter(it => it.tree.shoot(1) is not none).map(it => it.year) == [2, 3]
}

test "a tie shows from its own year on" {
  headings = years(with_arm_tied_in_year_3()).map(it => it.tree.shoot(3)?.heading().letter else "")
  expect headings == ["", "r", "R", "R", "R"]
}

test "a trained tree and an older link get a life from their shoots' ages" {
  expect sizes(Form.espalier.garden()) == [1, 4, 9, 16, 25, 36, 36]

  // The last shoot is dated before the wood that carries it.
  expect sizes(opened("5.bosc.allegro.0x12.u-0u4-1u2")) == [1, 1, 1, 3, 3]
}

test "a life from ages is as the tree was tied on opening, whatever is tied later" {
  garden = opened("3.bosc.allegro.0x12.r-0L2")
  tied = garden.after_tie(named(garden.tree, "rL"), :up)
  expect years(tied).map(it => words(it.tree)) == ["r", "r rL", "r ru"]
}

test "a life is the latest 20 years" {
  garden = opened("30.comice.andante.0312.u")
  expect first_year(garden) == 11 and sizes(garden) == List.filled(20, 1)
  expect first_year(aged(garden, 1)) == 12 and sizes(aged(garden, 1)) == List.filled(19, 1) + [6]
}

// Each shoot as its id, its route and its year.
type Wood = List<(Int, List<Heading>, Int)>

fn wood(shoots: [Shoot]) -> Wood { shoots.map(it => (it.id, it.route, it.born)) }

// What had grown by a year, found by dropping shoots until each that's left has its parent.
fn left_by(tree: Tree, year: Int) -> Wood {
  var left = tree.shoots.filter(it => it.born <= year)
  for _ in tree.shoots {
    left = left.filter(shoot => shoot.is_trunk() or left.any(it => it.tip() == shoot.fork()))
  }

  wood(left)
}

type Year = Int where 1 <= it <= 30

test "however a tree is opened, tended and reloaded, its life is what a diary would say" (
  year: Year,
  shoots: List<(u8, Heading, Year)>,
  acts: List<(Act, Bool)>,
) {
  set_time_limit(120s)
  var text = "{year}.bosc.allegro.0x12.u", size = 1
  for (pick, heading, born) in shoots {
    longer = "{text}-{size - 1 - Int(pick) % size}{heading.letter}{min(born, year)}"
    if label.read(longer) is none { continue }
    text = longer
    size += 1
  }

  var garden = opened(text)
  var diary = List.filled_by(year - 1, i => (i + 1, left_by(garden.tree, i + 1)))
  for (act, is_reloaded) in acts {
    next = after(garden, act)
    if next.year > garden.year { diary.push((garden.year, wood(garden.tree.shoots))) }
    garden = if is_reloaded { opened(label.write(next)) } else { next }
    expect years(garden).map(it => (it.year, wood(it.tree.shoots)))
      == diary[max(diary.size - 19, 0)..] + [(garden.year, wood(garden.tree.shoots))]
  }
}

// When each year starts, and then when the last ends, in milliseconds.
fn times(garden: Garden, from: Int) -> List<Int> {
  piece = movements(garden, from)
  ticks = piece.map(it => it.start) + [piece[piece.size - 1].end]
  ticks.map(tick => (garden.seconds(tick) * 1000.0).round().to_int_clamped())
}

fn length(garden: Garden) -> Int? { times(garden, first_year(garden)).last() }

fn note_count(garden: Garden) -> Int { years(garden).sum(it => cues(it).size) }

fn bells(garden: Garden) -> List<Int> {
  years(garden).map(it => cues(it).count(cue => cue.tone.timbre == :bell))
}

test "each year starts just as the last ends, from any year and with today's music" {
  garden = aged(Garden {}, 3)
  expect times(garden, 1) == [0, 1750, 5000, 9750, 16000] and note_count(garden) == 104
  expect times(garden, 3) == [0, 4750, 11000]
  quick = Garden { ..garden, tempo: :allegro, motif: Motif { steps: [0, 3, 1] } }
  expect times(quick, 1) == [0, 1080, 2970, 5670, 9180] and note_count(quick) == 78
}

test "a cut or a tie changes the piece from its own year on, and each year has its own pears" {
  expect length(with_leader_cut_in_year_4()) == 23750
  expect note_count(with_leader_cut_in_year_4()) == 152
  expect times(with_arm_tied_in_year_3(), 1) == [0, 1750, 5000, 10250, 17000, 25250]
  expect bells(with_arm_tied_in_year_3()) == [0, 0, 0, 1, 0]
}

test "a life from ages is played like any other" {
  espalier = Form.espalier.garden()
  expect length(espalier) == 52250 and bells(espalier) == [0, 0, 0, 0, 0, 0, 8]
  expect length(opened("5.bosc.allegro.0x12.u-0u4-1u2")) == 9180
  bare = opened("30.comice.andante.0312.u")
  expect length(bare) == 35000 and length(aged(bare, 1)) == 38000
  expect length(opened("30.comice.adagio.012345.u-0L1-1L1-2L1-3L1-4L1-5u1-6R1-7R1")) == 673200
}

test "a year's turn comes as its pulse leaves the ground" {
  piece = movements(aged(Garden {}, 2), 1)
  expect [-2, 0, 13, 14, 39, 40, 99].map(tick => place_at(piece, tick)) == [0, 0, 0, 1, 1, 2, 2]
}
