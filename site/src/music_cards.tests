import test_tabs { BrowserTab, css, open_tab, wait }
import ./listener { Listener, part }
import ./speaker { Speaker }

with test_tabs, Speaker = Listener {}

// What the trunk plays in the first second and a half after Play.
fn opening(tab: BrowserTab) -> List<(Int, Int)> {
  Speaker.heard.clear()
  tab.click("Play")
  wait(1500ms)
  tab.click("Stop")
  part(Speaker.heard, 0)
}

test "a note that's picked sounds at once, and then the tree plays the new motif" {
  tab = open_tab("/")
  tab.click("Step 1, high D")
  expect part(Speaker.heard, -1) == [(0, 587)]
  tab.click("Step 2, rest")
  tab.click("Lengthen the motif")
  expect opening(tab) == [(0, 294), (500, 165), (750, 185), (1000, 147)]
  expect tab.count(css(".leaf")) == 4
}

test "the motif can't be made silent, or too short or too long" {
  tab = open_tab("/")
  for step in 1..=3 { tab.click("Step {step}, rest") }
  expect tab.is_disabled("Step 4, rest") and tab.is_disabled("Shorten the motif")
  for _ in 0..2 { tab.click("Lengthen the motif") }
  expect tab.is_disabled("Lengthen the motif")
  tab.click("Step 1, D")
  for _ in 0..3 { tab.click("Shorten the motif") }
  expect tab.is_disabled("Shorten the motif") and tab.count(css("[role=radiogroup]")) == 3
}

test "Undo puts a note back" {
  tab = open_tab("/")
  tab.click("Step 2, E")
  tab.click("Undo")
  expect tab.is_checked("Step 2, A") and not tab.is_checked("Step 2, E")
}

test "the variety changes the scale, and the tempo the speed" {
  tab = open_tab("/")
  tab.click("Bosc")
  tab.click("Adagio")
  expect tab.texts(css(".letters span")) == ["D", "C", "A", "G", "F", "D", "rest"]
  expect opening(tab) == [(0, 147), (340, 220), (680, 175), (1020, 196)]
}
