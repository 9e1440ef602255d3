import test_tabs { css, open_tab, wait }
import ./page_steps {
  after_seasons, figures, leader, prune, shared_link, with_leader_cut_in_year_4,
  with_two_low_notches,
}

with test_tabs

const link = "/?tree=3.bosc.allegro.0x12.u-0L1"

test "seasons, cuts, notes and undoing all outlast a reload" {
  tab = after_seasons(1)
  tab.click("Step 2, E")
  prune(tab, leader)
  tab.reload()
  expect figures(tab) == "Year 2, 3 shoots, 2 voices" and tab.is_checked("Step 2, E")
  tab.click("Let a season pass")
  tab.click("Undo")
  tab.reload()
  expect figures(tab) == "Year 2, 3 shoots, 2 voices"
}

test "a second tab follows the first, and can't undo its work" {
  first = after_seasons(1)
  second = open_tab("/")
  second.click("Let a season pass")
  wait(100ms)
  expect figures(first) == "Year 3, 8 shoots, 4 voices" and first.is_disabled("Undo")
}

test "a copied link opens the same tree for a friend" {
  tab = after_seasons(2)
  tab.click("Nashi")
  tab.click("Share")
  tab.click("Copy")
  expect tab.copied() == tab.value("Link")
  tab.click("Done")
  friend = open_tab(shared_link(tab), browser: "friend")
  expect figures(friend) == "Year 3, 8 shoots, 4 voices" and friend.is_visible("moonlit scale")
}

test "opening a link doesn't cost a gardener their own tree" {
  tab = after_seasons(1)
  tab.visit(link)
  expect figures(tab) == "Year 3, 2 shoots, 1 voice, 1 pear"
  tab.reload()
  expect figures(tab) == "Year 2, 4 shoots, 3 voices"
  tab.visit(link)
  tab.click("Let a season pass")
  for _ in 0..2 { tab.click("Undo") }
  expect figures(tab) == "Year 2, 4 shoots, 3 voices"
}

test "a broken link says so, and changes nothing" {
  tab = after_seasons(1)
  tab.visit("/?tree=3.bosc.alle")
  expect tab.has_text(css(".toast"), "cut short") and figures(tab) == "Year 2, 4 shoots, 3 voices"
}

test "a link with notches or a life is refused with any number of characters gone from the end" {
  set_time_limit(5m)
  tab = if each(false, true) { with_two_low_notches() } else { with_leader_cut_in_year_4() }
  whole = shared_link(tab)
  friend = open_tab("/", browser: "friend")
  for size in "/?tree=".size..whole.size {
    friend.visit(whole[..size])
    expect friend.has_text(css(".toast"), "cut short") and figures(friend).starts_with("Year 1,")
    expect friend.texts(css("#years button")) == ["1"]
  }
}

test "opening a link leaves the page at its own address, and the next link starts with that" {
  tab = open_tab("/pear.html?tree=3.bosc.allegro.0x12.u-0L1")
  expect tab.address() == "/pear.html"
  tab.click("Share")
  expect tab.value("Link") == "https://page.test/pear.html?tree=life.3.bosc.allegro.0x12.yL0yy.end"
}

test "a link's tree isn't saved by Undo and Redo, or by a change that's taken back" {
  tab = after_seasons(1)
  tab.visit(link)
  for button in each(["Undo", "Redo"], ["Adagio", "Undo"]) { tab.click(button) }
  expect figures(tab) == "Year 3, 2 shoots, 1 voice, 1 pear"
  tab.reload()
  expect figures(tab) == "Year 2, 4 shoots, 3 voices"
}

test "a gardener who changes a friend's tree in another tab can still get their own back" {
  first = after_seasons(1)
  second = open_tab(link)
  second.click("Adagio")
  second.close()
  wait(100ms)
  first.click("Nursery")
  first.click("Plant the Tree of year 2")
  expect figures(first) == "Year 2, 4 shoots, 3 voices"
}

test "a tree from a link can be tended past the link's last year, and is still there after a reload" {
  tab = open_tab("/?tree=1000000000.bosc.allegro.0x12.u")
  tab.click("Let a season pass")
  tab.reload()
  expect figures(tab).starts_with("Year 1000000001, 6 shoots")
}

test "a save that can't be read is reported, and isn't written over" {
  tab = open_tab("/")
  later_format = `"9.bosc.allegro.0x12.u-0L1.0u.more"`
  tab.store(:local, "pear-tree", later_format)
  if each(false, true) { tab.reload() }
  wait(100ms)
  expect tab.has_text(css(".toast"), "couldn't be read")
  tab.click("Let a season pass")
  expect tab.stored(:local, "pear-tree.unread") == later_format
}
