// These read the picture back.
import test_tabs { css, open_tab, wait }
import ./listener { Listener }
import ./speaker { Speaker }
import ./page_steps { after_seasons, foliage, leader, prune, shared_link }

with test_tabs, Speaker = Listener {}

test "the wires are named from the lowest up" {
  tab = open_tab("/")
  expect tab.texts(css(".wire text")) == ["D3", "A3", "D4", "A4", "D5", "A5"]
  expect tab.attribute(css(".wire text", text: "A3"), "y") == "455.5"
}

test "the pulse climbs the trunk in time with its notes, and lights a leaf for each" {
  tab = open_tab("/")
  tab.click("Play")

  // The trunk runs from 630 up to 540 in a second, starting a fifth of a second after Play. A leaf
  // glows for three steps.
  wait(300ms)
  for (y, lit) in [(621.0, 1), (598.5, 2), (576.0, 3), (553.5, 3)] {
    transform = tab.attribute(css(".pulse"), "transform") else ""
    drawn = (transform.cut(' ').1 else "").cut(')').0.to_float() else 0.0
    expect drawn.is_near(y, 4.0) and tab.count(css(".lit")) == lit
    wait(250ms)
  }
}

test "the trunk's leaves turn bluer as the tree shades them" {
  first_leaf = css(".sprouting:not(.sprouting ~ .sprouting) .leaf:first-child path:first-child")
  tab = open_tab("/")
  expect (tab.attribute(first_leaf, "fill") else "").starts_with("hsl(90 ")
  tab.click("Let a season pass")
  expect (tab.attribute(first_leaf, "fill") else "").starts_with("hsl(117 ")
}

test "a pruned tree's leaves and blossom keep their places after a reload, and in a link" {
  tab = after_seasons(3)
  prune(tab, leader)
  before = foliage(tab)
  expect before.size == 10 * 4 + 3
  expect foliage(open_tab(shared_link(tab), browser: "friend")) == before
  tab.reload()
  expect foliage(tab) == before
}
