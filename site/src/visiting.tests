// A tree that's only being visited, while another tab changes the gardener's own.
import test_tabs { BrowserTab, css, open_tab, wait }
import ./listener { Listener }
import ./speaker { Speaker }
import ./page_steps { after_seasons, figures, shared_link }

with test_tabs, Speaker = Listener {}

const friends_link =
  "/?tree=life.5.comice.andante.0312.yyu0l0r0yu1l2r3u2yx1u7p1l5r6u5yR0u6u9l7r8.end"

// The second tab is playing the friend's tree, and the first has just changed the tempo.
fn two_tabs() -> (BrowserTab, BrowserTab) {
  (first, second) = (after_seasons(2), open_tab(friends_link))
  second.click("Play")
  first.click("Allegro")
  wait(100ms)
  (first, second)
}

test "a friend's tree plays on through another tab's change, which Undo then goes to" {
  (_, second) = two_tabs()
  expect figures(second).starts_with("Year 5, 15 shoots, 5 voices") and second.is_visible("Stop")
  expect shared_link(second) == friends_link
  second.click("Undo")
  expect figures(second) == "Year 3, 8 shoots, 4 voices"
    and second.attribute("Allegro", "aria-pressed") == "true"
}

test "changing a friend's tree sets aside the gardener's own, as the other tab left it" {
  (first, second) = two_tabs()
  second.click("Let a season pass")
  wait(100ms)
  for tab in [first, second] {
    expect figures(tab).starts_with("Year 6, 20 shoots, 6 voices")
  }

  second.click("Nursery")
  expect second.texts(css(".set-aside strong")) == ["Tree of year 3"]
  expect second.texts(css(".set-aside small")) == ["8 shoots, Comice, Allegro"]
}

test "a grown tree that's being heard stays, even if another tab plants the same one for a while" {
  (first, second) = (open_tab("/"), open_tab("/"))
  second.click("Hear a grown tree first")
  for button in ["Nursery", "Plant the Espalier", "Let a season pass"] {
    first.click(button)
    wait(100ms)
    expect figures(second) == "Year 7, 36 shoots, 11 voices, 8 pears" and second.is_visible("Stop")
  }

  second.click("Undo")
  expect figures(second).starts_with("Year 8, 41 shoots")
}

test "another tab's change neither restarts a visitor's loop nor ends its life" {
  button = each("Play", "Play its life")
  var heard = List<List<(F64, Int)>>()
  for is_changed in [false, true] {
    tab = open_tab(friends_link)
    tab.set_frame_rate(2)
    before = Speaker.heard.size
    tab.click(button)
    wait(1500ms)
    if is_changed {
      tab.store(:local, "pear-tree", `"3.bosc.allegro.0x12.u-0L1"`)
    }

    wait(2600ms)
    tab.click("Stop")
    notes = Speaker.heard[before..]
    heard.push(notes.map(note => ((note.at - notes[0].at).round(), note.tone.shoot)))
  }

  expect heard[0].size >= 8 and heard[1] == heard[0]
}

test "a link to the very tree that you have isn't a visit, so its tab follows the others" {
  first = after_seasons(2)
  second = open_tab("/?tree=life.3.comice.andante.0312.yyu0l0r0yu1l2r3u2.end")
  expect figures(second) == "Year 3, 8 shoots, 4 voices"
  expect second.count(css(".toast")) == 0 and second.is_disabled("Undo")
  first.click("Allegro")
  wait(100ms)
  expect second.attribute("Allegro", "aria-pressed") == "true" and second.is_disabled("Undo")
}
