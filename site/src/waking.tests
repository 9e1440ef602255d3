// The buds that a cut wakes, as the page shows them.
import test_tabs { BrowserTab, css, open_tab, role }
import ./detours { Detour, after_detour }
import ./listener { Listener }
import ./speaker { Speaker }
import ./page_steps {
  after_seasons, choose, figures, forecast_pegs, leader, left_arm, prune, right_arm, trunk,
}

with test_tabs, Speaker = Listener {}

// What grows when the leader of a tree in its fifth year is cut.
const after_leader: List<Text> = [
  "Level shoot on D3, 1 right",
  "Upright shoot on A5, 1 left",
  "Upright shoot on A5, 2 left",
  "Slanting shoot on A5, 5 left",
  "Slanting shoot on A5, 5 right",
]

const pegs_after_leader: List<Text> = [
  "650.0 540.0", "470.0 90.0", "380.0 90.0", "110.0 90.0", "1010.0 90.0",
]

// Lets a season pass, and names the new shoots in the order that they grew.
fn season(tab: BrowserTab) -> List<Text> {
  before = tab.count(css(".shoot"))
  tab.click("Let a season pass")
  List.filled_by(tab.count(css(".shoot")) - before, i => {
    tab.attribute(css(".shoot:nth-child({before + i + 1})"), "aria-label") else "unnamed"
  })
}

fn are_on(wire: Str, count: Int, names: [Text]) -> Bool {
  names.size == count and names.all(name => name.contains(" on {wire}, "))
}

test "cutting the leader wakes a low voice on the trunk, in the next season only" {
  tab = after_seasons(4)
  prune(tab, leader)
  expect season(tab) == after_leader
  later = season(tab)
  expect later.size == 5 and not later.any(name => name.contains(" on D3, "))
}

test "cutting the leader's top wakes a bud beside it, and doesn't just grow it back" {
  tab = after_seasons(3)
  prune(tab, "Upright shoot on A4, middle")
  grew = season(tab)
  expect grew[0] == "Slanting shoot on A4, 1 right" and are_on("D5", 4, grew[1..])
}

test "pointing at the shears shows the woken bud, and so does the forecast after the cut" {
  tab = after_seasons(4)
  choose(tab, leader)
  tab.hover(css(".shears"))
  expect forecast_pegs(tab) == pegs_after_leader
  tab.click(css(".shears"))
  expect forecast_pegs(tab) == pegs_after_leader
}

test "a cut whose shoot has no bud that counts wakes one on the way down" {
  tab = after_seasons(4)
  prune(tab, "Upright shoot on D5, 1 left")
  grew = season(tab)
  expect grew[0] == "Level shoot on A3, 2 left" and are_on("A5", 4, grew[1..])
  prune(tab, left_arm)
  expect tab.count(role(:option, grew[0])) == 0
}

test "two cuts are served in the order that they were made" {
  tab = after_seasons(4)
  for name in ["Upright shoot on D5, middle", right_arm] { prune(tab, name) }
  grew = season(tab)
  expect grew[..2] == ["Slanting shoot on D5, 1 right", "Level shoot on D3, 1 right"]
  expect are_on("A5", 3, grew[2..])
}

test "a cut is forgotten when its shoot is cut away" {
  tab = after_seasons(4)
  for name in ["Upright shoot on A4, middle", leader] { prune(tab, name) }
  expect season(tab) == after_leader
}

test "a cut that finds no bud wakes nothing, and the units that are left may put a shoot back" {
  tab = after_seasons(1)
  for name in [leader, left_arm, right_arm] { prune(tab, name) }
  expect season(tab)
    == ["Level shoot on D3, 1 left", "Level shoot on D3, 1 right", leader, left_arm]
}

test "a cut moves with its shoot in a tie" {
  tab = after_seasons(1)
  prune(tab, leader)
  choose(tab, trunk)
  tab.click("Tie slanting to the right")
  grew = season(tab)
  expect grew[0] == "Level shoot on D3, 2 right" and are_on("D4", 3, grew[1..])
}

test "a cut still wakes its bud after a reload, a link, the nursery, another tab or Undo" {
  pruned = after_seasons(4)
  prune(pruned, leader)
  tab = after_detour(pruned, each(Detour.all))
  expect forecast_pegs(tab) == pegs_after_leader
  expect season(tab) == after_leader
}

test "Undo takes back a cut's waking" {
  tab = after_seasons(4)
  uncut = forecast_pegs(tab)
  prune(tab, leader)
  tab.click("Undo")
  expect forecast_pegs(tab) == uncut and are_on("A5", 5, season(tab))
}

test "an older link opens with no cuts waiting" {
  tab = open_tab(
    "/?tree=5.comice.andante.0312.u-0l2-0r2-1l3-2r3-1u3-5u4-3l4-4r4-3u4-6u5-9u5-7l5-8r5"
  )
  expect figures(tab).starts_with("Year 5, 14 shoots") and are_on("A5", 5, season(tab))
}

test "the help explains waking and its limits" {
  tab = open_tab("/")
  tab.click("How it works")
  phrases = ["each cut sends one unit", "wakes nothing", "while the vigor lasts", "is forgotten"]
  expect phrases.all(phrase => tab.has_text(css(".help"), phrase))
}

// Whether each dotted shoot is drawn as woken.
fn woken(tab: BrowserTab) -> List<Bool> {
  List.filled_by(tab.count(css(".forecast")), i => tab.count(css(".woken:nth-child({i + 1})")) == 1)
}

test "just the woken buds are marked, in a cut's preview and after it" {
  tab = after_seasons(4)
  expect woken(tab) == [false, false, false, false, false]
  prune(tab, "Upright shoot on D5, middle")
  expect woken(tab) == [true, false, false, false, false]
  choose(tab, right_arm)
  tab.hover(css(".shears"))
  expect woken(tab) == [true, true, false, false, false]
  tab.click(css(".shears"))
  expect woken(tab) == [true, true, false, false, false]
  tab.click("Let a season pass")
  expect woken(tab) == [false, false, false, false, false]
}

test "a cut that wakes nothing marks no bud" {
  tab = after_seasons(1)
  for name in [leader, left_arm, right_arm] { prune(tab, name) }
  expect woken(tab) == [true, true, false, false]
}

test "the shears keep clear of the bud that the leader's cut wakes, and stay still under the pointer" {
  tab = after_seasons(each(1..=6))
  choose(tab, leader)
  before = tab.attribute(css(".shears"), "transform")
  tab.hover(css(".shears"))
  expect tab.attribute(css(".shears"), "transform") == before
  (shears, stem) = (tab.bounding_box(css(".shears")), tab.bounding_box(css(".woken")))
  expect shears.x + shears.width < stem.x or stem.x + stem.width < shears.x
}
