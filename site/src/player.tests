import test_tabs { css, open_tab, wait }
import ./listener { Listener, part }

with test_tabs, Speaker = Listener {}

test "the page is silent until Play, and then loops the motif until Stop" {
  tab = open_tab("/")
  wait(1s)
  expect Speaker.heard.is_empty()
  tab.click("Play")
  wait(1500ms)
  expect part(Speaker.heard, 0) == [(0, 147), (250, 220), (500, 165), (750, 185)]
  wait(1500ms)
  expect Speaker.heard.size == 8
  tab.click("Stop")
  wait(5s)
  expect Speaker.heard.size == 8 and tab.count(css(".pulse")) == 0
}

test "the pulse divides at the fork, and no branch sounds before it gets there" {
  tab = open_tab("/")
  tab.click("Let a season pass")
  tab.click("Play")
  wait(700ms)
  expect tab.count(css(".pulse")) == 1
  wait(1s)
  expect tab.count(css(".pulse")) == 3
  wait(750ms)
  expect tab.count(css(".pulse")) == 2
  expect part(Speaker.heard, 1) == [(1000, 220), (1250, 330), (1500, 247), (1750, 294)]
  expect part(Speaker.heard, 2) == [(1000, 220), (1375, 330), (1750, 247), (2125, 294)]
}

test "a season ends the loop, and the next pulse starts from the ground" {
  tab = open_tab("/")
  tab.click("Play")
  wait(600ms)
  tab.click("Let a season pass")
  wait(1100ms)
  expect part(Speaker.heard, 0).map(note => note.0) == [0, 250, 600, 850, 1100, 1350]
  expect part(Speaker.heard, 1).map(note => note.0) == [1600]
}

test "pressing Play and Stop quickly never doubles a note" {
  tab = open_tab("/")
  for label in ["Play", "Stop", "Play", "Stop", "Play"] {
    tab.click(label)
    wait(50ms)
  }

  wait(1s)
  expect part(Speaker.heard, 0).map(note => note.0) == [0, 250, 500, 750]
}

test "a browser with no sound says so, and still shows the sap" {
  Speaker.has_sound = false
  tab = open_tab("/")
  tab.click("Play")
  wait(500ms)
  expect tab.has_text(css(".toast"), "can't make sound") and tab.count(css(".pulse")) == 1
}
