import test_tabs { BrowserTab, css, open_tab, wait }
import ./listener { Listener }
import ./speaker { Speaker }
import ./page_steps { after_seasons, choose, left_arm }

with test_tabs, Speaker = Listener {}

fn bar(tab: BrowserTab, position: Int) -> List<Text> {
  ["x", "y", "width"].map(name => tab.attribute(css(".note:nth-child({position})"), name) else "")
}

test "the roll has a bar for each note, at its time and pitch" {
  tab = after_seasons(1)
  expect tab.texts(css(".length")) == ["One loop, 3.3 s"]
  expect tab.count(css(".note.upright")) == 8 and tab.count(css(".note.slanting")) == 8
  expect bar(tab, 2) == ["2", "15", "1.75"]

  // The left arm's second note.
  expect bar(tab, 10) == ["11", "12", "2.75"]
}

test "the chosen branch's notes stand out, and are the ones that a cut takes" {
  tab = after_seasons(2)
  choose(tab, left_arm)
  expect tab.count(css(".note")) == 32 and tab.count(css(".note.other")) == 20
  tab.click("Prune 3 shoots")
  expect tab.count(css(".note")) == 20 and tab.count(css(".note.other")) == 0
}

test "the playhead is halfway across, halfway through the loop" {
  tab = after_seasons(1)
  tab.click("Play")
  wait(1825ms)
  style = tab.attribute(css(".playhead"), "style") else ""
  percent = (style.cut(':').1 else "").cut('%').0.trim().to_float() else 0.0
  expect percent.is_near(50.0, 1.0)
}

test "each wire's pitch is named beside its own row, and no two names overlap" {
  tab = open_tab("/?tree=6.comice.andante.0xx.u-0u2-1u3-2u4-3u5-4u6")
  (width, height) = each((390, 800), (1280, 560))
  tab.resize(width, height)
  expect tab.texts(css(".pitch")) == ["D3", "A3", "D4", "A4", "D5", "A5"]

  // Each shoot of this tree plays just the pitch of its wire.
  names = List.filled_by(6, i => tab.bounding_box(css(".pitch:nth-child({i + 1})")))
  for i, name in names {
    note = tab.bounding_box(css(".note:nth-child({i + 1})"))
    expect (name.y + name.height / 2.0).is_near(note.y + note.height / 2.0, 0.5)
    expect i < 1 or (name.x - names[i - 1].x).abs() > 18.0
    expect i < 2 or name.y + name.height <= names[i - 2].y
  }
}
