// Choosing, tying and pruning shoots on the page.
import test_tabs { css, open_tab, wait }
import ./listener { Listener, part }
import ./speaker { Speaker }
import ./page_steps {
  after_seasons, card_title, choose, figures, forecast_pegs, leader, left_arm, prune, right_arm,
  trunk,
}

with test_tabs, Speaker = Listener {}

test "the card says when a shoot enters, how fast it plays and what light it gets" {
  tab = after_seasons(1)
  choose(tab, trunk)
  expect tab.texts(css(".facts dd"))[..3] == ["0.0 s", "quick", "55%"]
  expect tab.is_disabled("The trunk stays")
  choose(tab, left_arm)
  expect tab.texts(css(".facts dd"))[..3] == ["1.0 s", "walking", "100%"]
}

test "tying a shoot down lowers its pitch and slows it" {
  tab = after_seasons(1)
  choose(tab, left_arm)
  tab.click("Tie level to the left")
  expect card_title(tab) == "Level shoot on D3, 1 left"
  tab.click("Play")
  wait(3s)
  expect part(Speaker.heard, 2) == [(1000, 147), (1500, 220), (2000, 165), (2500, 185)]
}

test "a tie that doesn't fit says why, and neither it nor a tie in place is a step to undo" {
  tab = after_seasons(1)
  choose(tab, left_arm)
  expect tab.count(css(".ties .refused")) == 2
  tab.click("Tie upright")
  expect tab.has_text(css(".toast"), "run into other wood") and card_title(tab) == left_arm
  tab.click("Tie slanting to the left")
  tab.click("Undo")
  expect figures(tab) == "Year 1, 1 shoot, 1 voice" and tab.is_disabled("Undo")
}

test "the keys can't cut the trunk or tie it off the wires, and the page says why" {
  tab = open_tab("/")
  choose(tab, trunk)
  tab.press("x")
  expect tab.is_visible("The trunk has to stay.")
  tab.press("1")
  expect tab.is_visible("Part of that branch would leave the wires.")
  expect card_title(tab) == trunk and tab.is_disabled("Undo")
  expect tab.stored(:local, "pear-tree") is none
}

test "Prune says how many shoots the cut would take" {
  tab = open_tab("/")
  for button in ["Prune 1 shoot", "Prune 2 shoots", "Prune 3 shoots"] {
    tab.click("Let a season pass")
    choose(tab, leader)
    expect tab.is_enabled(button)
  }
}

test "a cut in the middle of a loop silences that branch, and the others play on in time" {
  tab = after_seasons(2)
  tab.click("Play")
  wait(1500ms)
  prune(tab, leader)
  wait(1200ms)
  expect figures(tab) == "Year 3, 6 shoots, 3 voices"
  expect part(Speaker.heard, 1) == [(1000, 220), (1250, 330)]
  expect part(Speaker.heard, 2) == [(1000, 220), (1375, 330), (1750, 247), (2125, 294)]
  expect Speaker.hushed.size == 2
    and Speaker.hushed.all(id => id == 1 or part(Speaker.heard, id).is_empty())
}

test "a cut can be undone and redone" {
  tab = after_seasons(1)
  prune(tab, leader)
  expect card_title(tab) == "Tend the tree" and tab.is_disabled("Redo")
  tab.click("Undo")
  expect figures(tab) == "Year 2, 4 shoots, 3 voices"
  tab.click("Redo")
  expect figures(tab) == "Year 2, 3 shoots, 2 voices"
}

test "the arrow keys move through the tree" {
  tab = after_seasons(1)
  tab.focus(css("#tree"))
  var visited = List<Text>()
  for key in ["up", "up", "up", "left", "down", "down", "right"] {
    tab.press(key)
    visited.push(card_title(tab))
  }

  expect visited == [trunk, leader, leader, left_arm, trunk, trunk, left_arm]
}

test "End and Home choose the last shoot and the first, and the arrow keys go round" {
  tab = after_seasons(1)
  tab.focus(css("#tree"))
  for (key, name) in [("end", right_arm), ("right", trunk), ("left", right_arm), ("home", trunk)] {
    tab.press(key)
    expect card_title(tab) == name
  }
}

test "the forecast shows a shoot for each unit of vigor, and those are the ones that grow" {
  tab = open_tab("/")
  expect tab.count(css(".vigor i")) == 3
  expect forecast_pegs(tab) == ["560.0 450.0", "470.0 450.0", "650.0 450.0"]
  tab.click("Let a season pass")
  for name in [leader, left_arm, "Slanting shoot on A3, 1 right"] { choose(tab, name) }
  expect tab.count(css(".vigor i")) == 4 and forecast_pegs(tab).size == 4
}

test "cutting the dominant branch sends its vigor to the voices that are left" {
  tab = after_seasons(2)
  choose(tab, "Slanting shoot on A3, 1 right")
  expect tab.texts(css(".facts dd"))[3] == "1 of 5"
  choose(tab, left_arm)
  expect tab.texts(css(".facts dd"))[3] == "3 of 5"
  tab.click("Prune 3 shoots")
  choose(tab, "Slanting shoot on A3, 1 right")

  // The first unit wakes a level shoot on the trunk, and the other four are shared.
  expect tab.texts(css(".facts dd"))[3] == "2 of 5" and forecast_pegs(tab)[0] == "470.0 540.0"
}

test "a full wall lets no season pass until something is pruned" {
  tab = after_seasons(13)
  expect figures(tab).starts_with("Year 14, 63 shoots") and tab.is_disabled("Let a season pass")
  expect tab.has_text(css(".advice"), "no room for 5 more") and forecast_pegs(tab).is_empty()
  prune(tab, leader)
  expect tab.is_enabled("Let a season pass") and forecast_pegs(tab).size == 5
}

test "a shoot that's tied level flowers, and then bears a pear" {
  tab = after_seasons(1)
  choose(tab, left_arm)
  tab.click("Tie level to the left")
  tab.click("Let a season pass")
  expect tab.count(css(".blossom")) == 3 and tab.count(css(".pear")) == 0
  tab.click("Let a season pass")
  expect tab.count(css(".pear")) == 1 and figures(tab).ends_with(", 1 pear")
}

test "pointing at Prune shows the growth that the cut will really bring" {
  tab = after_seasons(2)
  choose(tab, left_arm)
  before = forecast_pegs(tab)
  tab.hover("Prune 3 shoots")
  promised = forecast_pegs(tab)
  tab.click("Prune 3 shoots")
  expect promised != before and promised == forecast_pegs(tab)
}

test "Undo ends the loop, so a branch that's gone is heard no more" {
  tab = after_seasons(1)
  tab.click("Play")
  wait(1100ms)
  tab.click("Undo")
  wait(400ms)
  expect part(Speaker.heard, 1).is_empty()
  expect part(Speaker.heard, 0).map(note => note.0) == [0, 250, 500, 750, 1100, 1350]
}

test "tabbing to Prune shows what the cut would take and wake, until the focus moves on" {
  tab = after_seasons(2)
  choose(tab, left_arm)
  before = forecast_pegs(tab)
  tab.focus("Tie level to the right")
  tab.press("tab")
  expect tab.is_focused("Prune 3 shoots") and tab.count(css(".doomed .wood")) == 3
  expect forecast_pegs(tab)[0] == "470.0 540.0"
  tab.press("tab")
  expect tab.count(css(".doomed")) == 0 and forecast_pegs(tab) == before
}

test "for every shoot, the keys preview the very cut that they then make" {
  tab = after_seasons(2)
  tab.focus(css("#tree"))
  for _ in 0..=each(1..8) { tab.press("right") }
  tab.focus(css(".prune"))
  (doomed, promised) = (tab.count(css(".doomed .wood")), forecast_pegs(tab))
  tab.press("enter")
  expect tab.count(css(".wood")) == 8 - doomed and tab.count(css(".doomed")) == 0
  expect forecast_pegs(tab) == promised
}
