import test_tabs
import ./visitor { after_seasons, figures }

with test_tabs

test "a tree from the nursery replaces the gardener's, until Undo" {
  tab = after_seasons(1)
  tab.click("Nursery")
  tab.click("Plant the Candelabra")
  expect figures(tab).starts_with("Year 10, 34 shoots, 5 voices")
  tab.click("Undo")
  expect figures(tab) == "Year 2, 4 shoots, 3 voices"
}

test "leaving the nursery changes nothing, and starting over is kept" {
  tab = after_seasons(1)
  tab.click("Nursery")
  tab.click("Keep my tree")
  expect figures(tab) == "Year 2, 4 shoots, 3 voices"
  tab.click("Nursery")
  tab.click("Start over from one shoot")
  tab.reload()
  expect figures(tab) == "Year 1, 1 shoot, 1 voice"
}

test "a tree that another has replaced can be planted again after a reload" {
  tab = after_seasons(2)
  tab.click("Nursery")
  tab.click("Plant the Fan")
  tab.reload()
  tab.click("Nursery")
  tab.click("Plant the Tree of year 3")
  expect figures(tab) == "Year 3, 8 shoots, 4 voices"
}
