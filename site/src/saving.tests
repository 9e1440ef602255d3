// The gardener's own tree, as it's kept in the browser.
import test_tabs { css, open_tab, wait }
import ./page_steps { after_seasons, figures, leader, prune }

with test_tabs

test "seasons, cuts, notes and undoing all outlast a reload" {
  tab = after_seasons(1)
  tab.click("Step 2, E")
  prune(tab, leader)
  tab.reload()
  expect figures(tab) == "Year 2, 3 shoots, 2 voices" and tab.is_checked("Step 2, E")
  tab.click("Let a season pass")
  tab.click("Undo")
  tab.reload()
  expect figures(tab) == "Year 2, 3 shoots, 2 voices"
}

test "a tree from a link can be tended past the link's last year, and is still there after a reload" {
  tab = open_tab("/?tree=1000000000.bosc.allegro.0x12.u")
  tab.click("Let a season pass")
  tab.reload()
  expect figures(tab).starts_with("Year 1000000001, 6 shoots")
}

test "a save that can't be read is reported, and isn't written over" {
  tab = open_tab("/")
  later_format = `"9.bosc.allegro.0x12.u-0L1.0u.more"`
  tab.store(:local, "pear-tree", later_format)
  if each(false, true) { tab.reload() }
  wait(100ms)
  expect tab.has_text(css(".toast"), "couldn't be read")
  tab.click("Let a season pass")
  expect tab.stored(:local, "pear-tree.unread") == later_format
}
