import ./sketches { cut_words, words }

type Act = season | tie(u8, Heading) | cut(u8)

fn after(garden: Garden, act: Act) -> Garden {
  shoots = garden.tree.shoots
  match act {
    :season => garden.after_season() else garden
    :tie(pick, heading) => garden.after_tie(shoots[Int(pick) % shoots.size], heading) catch _ {
      garden
    }
    :cut(pick) => garden.after_cut(shoots[Int(pick) % shoots.size]) catch _ { garden }
  }
}

test "a garden reads back as it was written" (
  acts: List<Act>,
  motif: Motif,
  variety: Variety,
  tempo: Tempo,
) {
  var garden = Garden { motif, variety, tempo }
  for act in acts { garden = after(garden, act) }
  again = read(write(garden)) else panic("it couldn't be read")
  expect Garden { ..again, tree: garden.tree } == garden
  expect again.tree.shoots.map(it => (it.route, it.born))
    == garden.tree.shoots.map(it => (it.route, it.born))
  expect cut_words(again.tree) == cut_words(garden.tree)
}

fn open_in_year(year: Int) -> Garden? { read_link("{year}.comice.andante.0312.u") }

fn last_year_of_a_link() -> Int {
  var opens = 1, is_refused = Int.max_value()
  while is_refused - opens > 1 {
    year = opens + (is_refused - opens) / 2
    if open_in_year(year) is none { is_refused = year } else { opens = year }
  }

  opens
}

test "whatever a link opens reads back from its save, however it's tended" (
  years_to_spare: u8,
  acts: List<Act>,
) {
  var garden = open_in_year(last_year_of_a_link() - years_to_spare) else panic("it didn't open")
  for act in acts { garden = after(garden, act) }
  expect read(write(garden)).map(write) == write(garden)
}

test "a label names each part of the garden" {
  garden = read("3.bosc.allegro.0x12.r-0u2-0L2-1l3") else panic("it couldn't be read")
  expect (garden.year, garden.variety, garden.tempo) == (3, :bosc, :allegro)
  expect garden.motif.steps == [0, none, 1, 2] and words(garden.tree) == "r ru rL rul"
}

test "a label has a part for cuts only while some are waiting" {
  (older, newer) = ("3.bosc.allegro.0x12.r-0u2-0L2", "3.bosc.allegro.0x12.r-0u2-0L2.1l-0R")
  expect [older, newer].map(text => read(text).map(garden => cut_words(garden.tree)))
    == [some(""), some("ru/l r/R")]
  expect [older, newer].all(text => read(text).map(write) == text)
}

test "a cut that couldn't have been made is refused" {
  cuts = each("", "0", "u", "2u", "0u2", "0x", "0é", "0u-", "0u.0l", "0u" + "-0u".repeat(64))
  expect read("2.comice.andante.0312.u-0u2.{cuts}") is none
}

test "a label can have a cut for each peg but the trunk's" {
  expect read("2.comice.andante.0312.u.0u{"-0u".repeat(64)}")?.tree.cuts.size == 65
}

test "a tree that couldn't have grown is refused" {
  shoots = each(
    "",
    "L",
    "uu",
    "u-",
    "u-1u1",
    "u-0u1-0u1",
    "u-0u3",
    "u-0u0",
    "u-0u",
    "u-u1",
    "u-0é1",
    "u-0L1-1R1",
  )
  expect read("2.comice.andante.0312.{shoots}") is none
}

test "so is a bad year, variety or motif" {
  expect read(each("", "0.comice.andante.031.u", "9223372036854775807.comice.andante.031.u"))
    is none
  expect read(each("1.quince.andante.031.u", "1.comice.andante.036.u", "1.comice.andante.xxx.u"))
    is none
}

test "no damage to a label causes a panic" (position: u8, inserted: Text) {
  whole = "3.bosc.allegro.0x12.r-0u2-0L2-1l3" + each("", ".1r-0R")
  at = Int(position) % whole.size
  damaged = read(whole[..at] + inserted + whole[at + 1..])
  expect damaged is none or read(write(damaged else Garden {})) == damaged
}
