import test_tabs { BrowserTab, css, wait }
import ./listener { Listener }
import ./speaker { Speaker }
import ./visitor { after_seasons, choose, left_arm }

with test_tabs, Speaker = Listener {}

fn bar(tab: BrowserTab, position: Int) -> List<Text> {
  ["x", "y", "width"].map(name => tab.attribute(css(".note:nth-child({position})"), name) else "")
}

test "the roll has a bar for each note, at its time and pitch" {
  tab = after_seasons(1)
  expect tab.texts(css(".length")) == ["One loop, 3.3 s"]
  expect tab.count(css(".note.upright")) == 8 and tab.count(css(".note.slanting")) == 8
  expect bar(tab, 2) == ["2", "15", "1.75"]

  // The left arm's second note.
  expect bar(tab, 10) == ["11", "12", "2.75"]
}

test "the chosen branch's notes stand out, and are the ones that a cut takes" {
  tab = after_seasons(2)
  choose(tab, left_arm)
  expect tab.count(css(".note")) == 32 and tab.count(css(".note.other")) == 20
  tab.click("Prune 3 shoots")
  expect tab.count(css(".note")) == 20 and tab.count(css(".note.other")) == 0
}

test "the playhead is halfway across, halfway through the loop" {
  tab = after_seasons(1)
  tab.click("Play")
  wait(1825ms)
  style = tab.attribute(css(".playhead"), "style") else ""
  percent = (style.cut(':').1 else "").cut('%').0.trim().to_float() else 0.0
  expect percent.is_near(50.0, 1.0)
}
