import random
import ./forms { Form }
import ./sketches { Act, after, aged, cut_words, notch_words, tended, words }
import ./tree { Shoot }

test "a garden reads back as it was written" (
  acts: List<Act>,
  motif: Motif,
  variety: Variety,
  tempo: Tempo,
) {
  garden = tended(Garden { motif, variety, tempo }, acts)
  expect read(write(garden)) == garden
}

test "each trained tree reads back as it was written" (form: Form) {
  expect read(write(form.garden())) == form.garden()
}

// Each year it makes five changes, and cuts only as much as it must, so that the wall stays full.
fn tended_hard(take garden: Garden, years: Int, seed: u64) -> Garden {
  var luck = random.new(seed)
  for _ in 0..years {
    var made = 0
    for _ in 0..400 {
      if made == 5 { break }
      pick = u8(luck.below(garden.tree.shoots.size))
      is_full = garden.tree.shoots.size > 60
      next =
        after(garden, if is_full { :cut(pick) } else { :tie(pick, Heading.all[luck.below(5)]) })
      if next != garden { made += 1 }
      garden = next
    }

    garden = after(garden, :season)
  }

  garden
}

test "a tree with five ties or cuts a year has a short label, which reads back" {
  set_time_limit(120s)
  var garden = Garden { motif: Motif { steps: [0, 1, 2, 3, 4, 5] } }
  for decade in 0..12 {
    garden = tended_hard(garden, 10, u64(decade))
    expect write(garden).size < 1200 and read(write(garden)) == garden
  }

  expect garden.year > 100
}

// A year's changes take 36 letters at most. The rest is longest when the first year has a full wall
// of old shoots, with ids that are far apart.
test "a tree that's been tended for a million years has a short label, which reads back" {
  set_time_limit(120s)
  shoots = aged(Garden {}, 12).tree.shoots.map(it => Shoot { ..it, id: it.id * 80_000 })
  tree = Tree.of(shoots) else panic("it's the same tree")
  garden = tended_hard(Garden { tree, year: 1_000_000 }, 19, 1)
  expect garden.past.size == 19 and write(garden).size < 1900 and read(write(garden)) == garden
}

test "a label can't have more years than the tree has lived, or more than 20" {
  for (year, most) in [(3, 3), (20, 20), (21, 20)] {
    expect read("life.{year}.bosc.allegro.0x12.{"y".repeat(most)}.end")?.past.size == most - 1
    expect read("life.{year}.bosc.allegro.0x12.{"y".repeat(most + 1)}.end") is none
  }

  expect read("life.3.bosc.allegro.0x12..end") is none
}

test "a new shoot can't pass for one that was cut in the same year" {
  expect read("life.3.bosc.allegro.0x12.yyu0yx1l0.end") is not none
  expect read("life.3.bosc.allegro.0x12.yyu0yx1l0m1.end") is none
}

test "a label that's cut short anywhere is refused" (acts: List<Act>, variety: Variety) {
  text = write(tended(Garden { variety }, acts))
  for size in 0..text.size { expect read(text[..size]) is none }
}

fn open_in_year(year: Int) -> Garden? { read_link("{year}.comice.andante.0312.u") }

fn last_year_of_a_link() -> Int {
  var opens = 1, is_refused = Int.max_value()
  while is_refused - opens > 1 {
    year = opens + (is_refused - opens) / 2
    if open_in_year(year) is none { is_refused = year } else { opens = year }
  }

  opens
}

test "whatever a link opens reads back from its save, however it's tended" (
  years_to_spare: u8,
  acts: List<Act>,
) {
  opened = open_in_year(last_year_of_a_link() - years_to_spare) else panic("it didn't open")
  garden = tended(opened, acts)
  expect read(write(garden)).map(write) == write(garden)
}

test "a label names each part of the garden" {
  garden = read("3.bosc.allegro.0x12.r-0u2-0L2-1l3") else panic("it couldn't be read")
  expect (garden.year, garden.variety, garden.tempo) == (3, :bosc, :allegro)
  expect garden.motif.steps == [0, none, 1, 2] and words(garden.tree) == "r ru rL rul"
}

test "a label has a part for cuts only while some are waiting" {
  (older, newer) = ("3.bosc.allegro.0x12.r-0u2-0L2", "3.bosc.allegro.0x12.r-0u2-0L2.1l-0R")
  expect [older, newer].map(text => read(text).map(garden => cut_words(garden.tree)))
    == [some(""), some("ru/l r/R")]
  expect [older, newer].map(renewed) == [
    some("life.3.bosc.allegro.0x12.ytr0yu0L0y.end"),
    some("life.3.bosc.allegro.0x12.ytr0yu0L0y.1l-0R.end"),
  ]
}

test "a cut that couldn't have been made is refused" {
  cuts = each("", "0", "u", "2u", "0u2", "0x", "0é", "0u-", "0u.0l", "0u" + "-0u".repeat(64))
  expect read("2.comice.andante.0312.u-0u2.{cuts}") is none
}

test "a label can have a cut for each peg but the trunk's" {
  expect read("2.comice.andante.0312.u.0u{"-0u".repeat(64)}")?.tree.cuts.size == 65
}

test "a label lists its notches in order, after any cuts" {
  (marks, cuts) = each(("n1u-0L", ""), ("0r.n1u-0L", "u/r"))
  text = "life.2.comice.andante.0312.yyu0.{marks}.end"
  garden = read(text) else panic("it couldn't be read")
  expect notch_words(garden.tree) == "uuu uL" and cut_words(garden.tree) == cuts
  expect write(garden) == text
}

test "a notch that couldn't have been made is refused" {
  expect read("life.2.comice.andante.0312.yyu0.n0L-0R-0l-0r.end")?.tree.notches.size == 4
  marks = each(
    "n",
    "n0",
    "n0L-",
    "n2u",
    "n0u",
    "n0L-0L",
    "n0r-1R",
    "n0L-0R-0l-0r-1u",
    "n0L.0r",
    "n0L.n0R",
    "0r.0l.n0L",
    ".n0L",
  )
  expect read("life.2.comice.andante.0312.yyu0.{marks}.end") is none
  expect read("life.6.comice.andante.0312.yu0u1u2u3u4.n5u.end") is none

  // An older label has no ending, so one with notches could be cut short and not be refused.
  expect read("2.comice.andante.0312.u-0u2.n0L") is none
}

test "a tree that couldn't have grown is refused" {
  shoots = each(
    "",
    "L",
    "uu",
    "u-",
    "u-1u1",
    "u-0u1-0u1",
    "u-0u3",
    "u-0u0",
    "u-0u",
    "u-u1",
    "u-0é1",
    "u-0L1-1R1",
  )
  expect read("2.comice.andante.0312.{shoots}") is none
}

test "a label whose changes make no sense is refused" {
  expect read("life.2.comice.andante.0312.yu0a1p3l0.end")?.tree.shoots.size == 3
  changed = each(
    "x0",
    "x1",
    "tL0",
    "tu1",
    "tx0",
    "u1",
    "u0u0",
    "L0R1",
    "u",
    "0",
    "uu0",
    "é0",
    "u0é",
    "a1",
    "p1",
    "u0a2",
    "u0m1",
    "u0l0m1",
    "u0p1u1m2",
    "u0p132",
    "u0p131l0",
    "u0p9223372036854775807",
    "u0".repeat(67),
  )
  expect read("life.2.comice.andante.0312.y{changed}.end") is none
}

test "a tree with the highest id that a label allows still reads back after more seasons" {
  opened = read("life.2.comice.andante.0312.yu0p131.end") else panic("it couldn't be read")
  garden = aged(opened, 3)
  expect garden.year == 5 and read(write(garden)) == garden
}

test "a label is refused for a bad year, variety or motif" {
  expect read(each("", "0.comice.andante.031.u", "9223372036854775807.comice.andante.031.u"))
    is none
  expect read(each("1.quince.andante.031.u", "1.comice.andante.036.u", "1.comice.andante.xxx.u"))
    is none
}

test "no damage to a label causes a panic" (position: u8, inserted: Text) {
  older = "3.bosc.allegro.0x12.r-0u2-0L2-1l3" + each("", ".1r-0R")
  whole = each(older, renewed(older) else "", "life.2.bosc.allegro.0x12.yyu0.0r.n1u-0L.end")
  at = Int(position) % whole.size
  damaged = read(whole[..at] + inserted + whole[at + 1..])
  expect damaged is none or read(write(damaged else Garden {})) == damaged
}
