// The link that Share offers, and links that are refused.
import test_tabs { css, open_tab }
import ./page_steps {
  after_seasons, figures, shared_link, with_leader_cut_in_year_4, with_two_low_notches,
}

with test_tabs

test "a copied link opens the same tree for a friend" {
  tab = after_seasons(2)
  tab.click("Nashi")
  tab.click("Share")
  tab.click("Copy")
  expect tab.copied() == tab.value("Link")
  tab.click("Done")
  friend = open_tab(shared_link(tab), browser: "friend")
  expect figures(friend) == "Year 3, 8 shoots, 4 voices" and friend.is_visible("moonlit scale")
}

test "a broken link says so, and changes nothing" {
  tab = after_seasons(1)
  tab.visit("/?tree=3.bosc.alle")
  expect tab.has_text(css(".toast"), "cut short") and figures(tab) == "Year 2, 4 shoots, 3 voices"
}

test "a link with notches or a life is refused with any number of characters gone from the end" {
  set_time_limit(5m)
  tab = if each(false, true) { with_two_low_notches() } else { with_leader_cut_in_year_4() }
  whole = shared_link(tab)
  friend = open_tab("/", browser: "friend")
  for size in "/?tree=".size..whole.size {
    friend.visit(whole[..size])
    expect friend.has_text(css(".toast"), "cut short") and figures(friend).starts_with("Year 1,")
    expect friend.texts(css("#years button")) == ["1"]
  }
}

test "opening a link leaves the page at its own address, and the next link starts with that" {
  tab = open_tab("/pear.html?tree=3.bosc.allegro.0x12.u-0L1")
  expect tab.address() == "/pear.html"
  tab.click("Share")
  expect tab.value("Link") == "https://page.test/pear.html?tree=life.3.bosc.allegro.0x12.yL0yy.end"
}
