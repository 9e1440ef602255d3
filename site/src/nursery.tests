import test_tabs { css, open_tab }
import ./page_steps { after_seasons, figures }

with test_tabs

test "a tree from the nursery replaces the gardener's, until Undo" {
  tab = after_seasons(1)
  tab.click("Nursery")
  tab.click("Plant the Candelabra")
  expect figures(tab).starts_with("Year 10, 34 shoots, 5 voices")
  tab.click("Undo")
  expect figures(tab) == "Year 2, 4 shoots, 3 voices"
}

test "leaving the nursery changes nothing, and starting over is kept" {
  tab = after_seasons(1)
  tab.click("Nursery")
  tab.click("Keep my tree")
  expect figures(tab) == "Year 2, 4 shoots, 3 voices"
  tab.click("Nursery")
  tab.click("Start over from one shoot")
  tab.reload()
  expect figures(tab) == "Year 1, 1 shoot, 1 voice"
}

test "a tree that another has replaced can be planted again after a reload" {
  tab = after_seasons(2)
  tab.click("Nursery")
  tab.click("Plant the Fan")
  tab.reload()
  tab.click("Nursery")
  tab.click("Plant the Tree of year 3")
  expect figures(tab) == "Year 3, 8 shoots, 4 voices"
}

test "the trees that are set aside are listed once each, newest first, and none is the nursery's" {
  tab = after_seasons(1)
  for offer in ["Fan", "Espalier", "Tree of year 2", "Fan"] {
    tab.click("Nursery")
    tab.click("Plant the {offer}")
  }

  for button in ["Allegro", "Nursery", "Start over from one shoot", "Nursery"] { tab.click(button) }
  expect tab.texts(css(".set-aside small"))
    == ["42 shoots, Bosc, Allegro", "4 shoots, Comice, Andante"]
}

test "a tree isn't replaced until the browser has had room to set it aside" {
  tab = after_seasons(1)
  tab.set_storage_full(true)
  for button in ["Nursery", "Plant the Fan"] { tab.click(button) }
  tab.set_storage_full(false)
  tab.click("Allegro")
  tab.reload()
  expect figures(tab).starts_with("Year 7, 42 shoots")
  for button in ["Nursery", "Plant the Tree of year 2"] { tab.click(button) }
  expect figures(tab) == "Year 2, 4 shoots, 3 voices"
}

test "a tree that an older page set aside is still listed once, after it's planted and replaced" {
  tab = open_tab("/")
  tab.store(:local, "pear-tree-set-aside", `{"labels":["3.bosc.allegro.0x12.u-0L2"]}`)
  tab.reload()
  for button in ["Nursery", "Plant the Tree of year 3", "Nursery", "Plant the Fan", "Nursery"] {
    tab.click(button)
  }

  expect tab.texts(css(".set-aside small")) == ["2 shoots, Bosc, Allegro"]
}
