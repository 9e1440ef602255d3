// Several tabs of one browser, which share the gardener's own tree and the trees that are set
// aside.
import random
import test_tabs { BrowserTab, css, open_tab, wait }
import ./detours { Step, take_step }
import ./garden { Garden }
import ./label
import ./listener { Listener }
import ./page_steps {
  after_seasons, figures, label_saved, labels_set_aside, shared_label, shared_link, with_own_motif,
}
import ./speaker { Speaker }

with test_tabs, Speaker = Listener {}

test "a second tab follows the first, and can't undo its work" {
  first = after_seasons(1)
  second = open_tab("/")
  second.click("Let a season pass")
  wait(100ms)
  expect figures(first) == "Year 3, 8 shoots, 4 voices" and first.is_disabled("Undo")
}

test "two tabs set their trees aside in the same place" {
  (first, second) = (after_seasons(1), open_tab("/"))
  for (tab, tempo) in [(first, "Adagio"), (second, "Allegro"), (first, "Adagio")] {
    for button in [tempo, "Nursery", "Start over from one shoot"] { tab.click(button) }
    wait(100ms)
  }

  second.click("Nursery")
  expect second.texts(css(".set-aside small"))
    == ["1 shoot, Comice, Adagio", "1 shoot, Comice, Allegro", "4 shoots, Comice, Adagio"]
}

test "a link to the very tree that you have isn't a visit, so its tab follows the others" {
  first = after_seasons(2)
  second = open_tab("/?tree=life.3.comice.andante.0312.yyu0l0r0yu1l2r3u2.end")
  expect figures(second) == "Year 3, 8 shoots, 4 voices"
  expect second.count(css(".toast")) == 0 and second.is_disabled("Undo")
  first.click("Allegro")
  wait(100ms)
  expect second.attribute("Allegro", "aria-pressed") == "true" and second.is_disabled("Undo")
}

const friends_link =
  "/?tree=life.5.comice.andante.0312.yyu0l0r0yu1l2r3u2yx1u7p1l5r6u5yR0u6u9l7r8.end"

// The second tab is playing the friend's tree, and the first has just changed the tempo.
fn two_tabs() -> (BrowserTab, BrowserTab) {
  (first, second) = (after_seasons(2), open_tab(friends_link))
  second.click("Play")
  first.click("Allegro")
  wait(100ms)
  (first, second)
}

test "a friend's tree plays on through another tab's change, which Undo then goes to" {
  (_, second) = two_tabs()
  expect figures(second).starts_with("Year 5, 15 shoots, 5 voices") and second.is_visible("Stop")
  expect shared_link(second) == friends_link
  second.click("Undo")
  expect figures(second) == "Year 3, 8 shoots, 4 voices"
    and second.attribute("Allegro", "aria-pressed") == "true"
}

test "changing a friend's tree sets aside the gardener's own, as the other tab left it" {
  (first, second) = two_tabs()
  second.click("Let a season pass")
  wait(100ms)
  for tab in [first, second] {
    expect figures(tab).starts_with("Year 6, 20 shoots, 6 voices")
  }

  second.click("Nursery")
  expect second.texts(css(".set-aside strong")) == ["Tree of year 3"]
  expect second.texts(css(".set-aside small")) == ["8 shoots, Comice, Allegro"]
}

test "a gardener who changes a friend's tree in another tab can still get their own back" {
  first = after_seasons(1)
  second = open_tab("/?tree=3.bosc.allegro.0x12.u-0L1")
  second.click("Adagio")
  second.close()
  wait(100ms)
  first.click("Nursery")
  first.click("Plant the Tree of year 2")
  expect figures(first) == "Year 2, 4 shoots, 3 voices"
}

test "a grown tree that's being heard stays, even if another tab plants the same one for a while" {
  (first, second) = (open_tab("/"), open_tab("/"))
  second.click("Hear a grown tree first")
  for button in ["Nursery", "Plant the Espalier", "Let a season pass"] {
    first.click(button)
    wait(100ms)
    expect figures(second) == "Year 7, 36 shoots, 11 voices, 8 pears" and second.is_visible("Stop")
  }

  second.click("Undo")
  expect figures(second).starts_with("Year 8, 41 shoots")
}

test "another tab's change neither restarts a visitor's loop nor ends its life" {
  button = each("Play", "Play its life")
  var heard = List<List<(F64, Int)>>()
  for is_changed in [false, true] {
    tab = open_tab(friends_link)
    tab.set_frame_rate(2)
    before = Speaker.heard.size
    tab.click(button)
    wait(1500ms)
    if is_changed {
      tab.store(:local, "pear-tree", `"3.bosc.allegro.0x12.u-0L1"`)
    }

    wait(2600ms)
    tab.click("Stop")
    notes = Speaker.heard[before..]
    heard.push(notes.map(note => ((note.at - notes[0].at).round(), note.tone.shoot)))
  }

  expect heard[0].size >= 8 and heard[1] == heard[0]
}

// Each of these leaves a tab visiting, with different steps for Undo and Redo.
table way_to_visit(way: Int) -> List<Step> {
  0    => [:link]
  1    => [:hear]
  2    => [:link, :hear]
  3    => [:link, :undo, :redo]
  else => [:link, :season, :undo]
}

fn few_steps(edit luck: random.Rng) -> List<Step> {
  List.filled_by(luck.below(4), _ => Step.all[luck.below(Step.all.size)])
}

test "another tab never takes a visitor away, and nothing that's done next loses that tab's work" {
  set_time_limit(120s)
  way = each(0..5)
  var luck = random.new(way * 100 + each(0..8))
  (elsewhere, next) = (few_steps(edit luck), few_steps(edit luck))
  (other, tab) = (with_own_motif(), open_tab("/"))
  tab.set_frame_rate(1)
  for step in way_to_visit(way) { take_step(tab, step) }
  visitor = shared_label(tab)
  other.click("Adagio")
  for step in elsewhere {
    take_step(other, step)
    wait(100ms)
  }

  wait(100ms)
  expect shared_label(tab) == visitor
  work = label_saved(other)
  if next.is_empty() {
    take_step(tab, :undo)
    expect shared_label(tab) == work
  }

  // Once the tab is back on the gardener's own tree, a season there is meant to change it.
  for step in next {
    if step == :season and shared_label(tab) == work { return }
    take_step(tab, step)
    expect label_saved(tab) == work
      or labels_set_aside(tab).has(work)
      or work == label.write(Garden {})
  }
}
