// The buds that a cut wakes, as the page shows them.
import test_tabs { BrowserTab, css }
import ./listener { Listener }
import ./speaker { Speaker }
import ./visitor { after_seasons, choose, leader }

with test_tabs, Speaker = Listener {}

// What grows when the leader of a tree in its fifth year is cut.
const after_leader: List<Text> = [
  "Level shoot on D3, 1 right",
  "Upright shoot on A5, 1 left",
  "Upright shoot on A5, 2 left",
  "Slanting shoot on A5, 5 left",
  "Slanting shoot on A5, 5 right",
]

fn prune(tab: BrowserTab, name: Str) {
  choose(tab, name)
  tab.click(css(".prune"))
}

// Lets a season pass, and names the new shoots in the order that they grew.
fn season(tab: BrowserTab) -> List<Text> {
  before = tab.count(css(".shoot"))
  tab.click("Let a season pass")
  List.filled_by(tab.count(css(".shoot")) - before, i => {
    tab.attribute(css(".shoot:nth-child({before + i + 1})"), "aria-label") else "unnamed"
  })
}

fn are_on(wire: Str, count: Int, names: [Text]) -> Bool {
  names.size == count and names.all(name => name.contains(" on {wire}, "))
}

test "cutting the leader wakes a low voice on the trunk, in the next season only" {
  tab = after_seasons(4)
  prune(tab, leader)
  expect season(tab) == after_leader
  later = season(tab)
  expect later.size == 5 and not later.any(name => name.contains(" on D3, "))
}

test "cutting the leader's top wakes a bud beside it, and doesn't just grow it back" {
  tab = after_seasons(3)
  prune(tab, "Upright shoot on A4, middle")
  grew = season(tab)
  expect grew[0] == "Slanting shoot on A4, 1 right" and are_on("D5", 4, grew[1..])
}
