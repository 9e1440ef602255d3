import test_tabs { css, open_tab, wait }
import ./listener { Listener, part }
import ./page_steps { after_seasons, card_title, choose, figures, forecast_pegs, leader, left_arm }

with test_tabs, Speaker = Listener {}

test "the garden starts with one shoot, and each season adds its vigor in new ones" {
  tab = open_tab("/")
  expect tab.texts(css(".figures li")) == ["Year 1", "1 shoot", "1 voice"]
  tab.click("Let a season pass")
  expect tab.texts(css(".figures li")) == ["Year 2", "4 shoots", "3 voices"]
  expect tab.count(css(".wood")) == 4 and tab.count(css(".wood.young")) == 3
  expect tab.count(css(".leaf")) == 16
}

test "the advice leads a newcomer from Play to the first season" {
  tab = open_tab("/")
  expect tab.has_text(css(".advice"), "Press Play")
  tab.click("Play")
  expect tab.has_text(css(".advice"), "Now let a season pass")
  tab.click("Let a season pass")
  expect tab.has_text(css(".advice"), "The season has 4 units")
}

test "the README's example goes from the seedling to hearing a cut wake a bud" {
  tab = open_tab("/")
  tab.click("Play")
  wait(1500ms)
  expect Speaker.heard.size == 4 and tab.count(css(".forecast")) == 3
  tab.click("Let a season pass")
  expect figures(tab) == "Year 2, 4 shoots, 3 voices"
  choose(tab, leader)
  tab.click("Prune 1 shoot")
  expect tab.count(css(".woken")) == 1 and forecast_pegs(tab)[0] == "470.0 540.0"
  Speaker.heard.clear()
  tab.click("Let a season pass")
  wait(3s)
  expect part(Speaker.heard, 4) == [(1000, 147), (1500, 220), (2000, 165), (2500, 185)]
  expect Speaker.heard.all(note => (note.tone.timbre == :reed) == (note.tone.shoot == 4))
}

test "each key does what the help says" {
  tab = open_tab("/")
  tab.press("p")
  tab.press("s")
  expect tab.is_visible("Stop") and figures(tab) == "Year 2, 4 shoots, 3 voices"
  choose(tab, left_arm)
  tab.press("1")
  expect card_title(tab) == "Level shoot on D3, 1 left"
  for _ in 0..2 { tab.press("x") }
  expect figures(tab) == "Year 2, 3 shoots, 2 voices"
  tab.press("ctrl+z")
  expect figures(tab) == "Year 2, 4 shoots, 3 voices"
  tab.press("ctrl+shift+z")
  expect figures(tab) == "Year 2, 3 shoots, 2 voices"
}

test "a held key lets only one season pass, and a key in a dialog none" {
  tab = open_tab("/")
  tab.key_down("s")
  tab.key_repeat("s")
  tab.key_up("s")
  tab.click("How it works")
  tab.press("s")
  tab.click("Back to the garden")
  expect figures(tab) == "Year 2, 4 shoots, 3 voices"
}

test "the page fits a phone" {
  tab = after_seasons(3)
  tab.resize(360, 740)
  choose(tab, left_arm)
  expect not tab.overflows_horizontally(css("html"))
  expect tab.bounding_box(css("#tree")).height > 200.0
}

test "nothing that a gardener does at random makes the page panic" {
  set_time_limit(120s)
  after_seasons(2).run_random_steps(60)
}

test "Undo has the latest 200 steps, and a new change leaves nothing to redo" {
  set_time_limit(120s)
  tab = open_tab("/")
  for turn in 0..201 {
    tab.click(if turn % 2 == 0 { "Adagio" } else { "Allegro" })
  }

  for _ in 0..200 {
    expect tab.is_enabled("Undo")
    tab.click("Undo")
  }

  expect tab.is_disabled("Undo") and tab.attribute("Adagio", "aria-pressed") == "true"
  expect tab.is_enabled("Redo")
  tab.click("Bosc")
  expect tab.is_disabled("Redo")
}
