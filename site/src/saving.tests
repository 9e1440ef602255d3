// What's kept in the browser, however a gardener mixes their own work with other trees.
import json
import random
import test_tabs { BrowserTab, open_tab, wait }
import ./forms { Form }
import ./garden { Garden }
import ./label
import ./listener { Listener }
import ./page_steps { shared_label }
import ./shelf { Shelf }
import ./speaker { Speaker }

with test_tabs, Speaker = Listener {}

// It's in its first year, so the page still offers a grown tree to hear.
const friends_tree = "life.1.bosc.allegro.0x12.ytr0.end"

type Step = link | hear | start_over | season | undo | redo | reload
type Steps = List<Step> where it.size <= 6

fn take_step(tab: BrowserTab, step: Step) {
  match step {
    :link => tab.visit("/?tree={friends_tree}")
    :hear => if tab.is_visible("Hear a grown tree first") { tab.click("Hear a grown tree first") }
    :start_over => for button in ["Nursery", "Start over from one shoot"] { tab.click(button) }
    :season => tab.press("s")
    :undo => tab.press("ctrl+z")
    :redo => tab.press("ctrl+shift+z")
    :reload => tab.reload()
  }
}

// A page on which a newcomer has written a motif and nothing more.
fn with_own_motif() -> BrowserTab {
  tab = open_tab("/")
  tab.set_frame_rate(1)
  tab.click("Step 2, E")
  tab.reload()
  tab
}

fn label_saved(tab: BrowserTab) -> Text {
  json.decode<Text>(tab.stored(:local, "pear-tree") else panic("a tree has been saved"))
}

fn labels_set_aside(tab: BrowserTab) -> List<Text> {
  json.decode<Shelf>(tab.stored(:local, "pear-tree-set-aside") else `{}`).labels
}

test "a tree is saved unless it's only being heard, and set aside when another replaces it" (
  steps: Steps,
) {
  set_time_limit(120s)
  samples: List<Text> = [friends_tree, label.write(Form.espalier.garden())]
  tab = with_own_motif()

  // What was saved when each sample was last opened.
  var beneath = Map<Text, Text>(), shown = label_saved(tab), replaced = Set<Text>()
  for step in steps {
    (was_shown, was_saved) = (copy shown, label_saved(tab))
    take_step(tab, step)
    shown = shared_label(tab)
    if step == :link or (step == :hear and shown != was_shown) { beneath[shown] = was_saved }
    expect label_saved(tab) == if samples.has(shown) { beneath[shown] } else { shown }
    if step == :reload { expect shown == was_saved }

    // A bare seedling is nobody's work.
    is_replaced = step == :start_over or (step == :season and samples.has(was_shown))
    if is_replaced and was_saved != label.write(Garden {}) { replaced.add(was_saved) }
    expect labels_set_aside(tab).sorted() == replaced.keys().sorted()
  }
}

// Each of these leaves a tab visiting, with different steps for Undo and Redo.
table way_to_visit(way: Int) -> List<Step> {
  0    => [:link]
  1    => [:hear]
  2    => [:link, :hear]
  3    => [:link, :undo, :redo]
  else => [:link, :season, :undo]
}

fn few_steps(edit luck: random.Rng) -> List<Step> {
  List.filled_by(luck.below(4), _ => Step.all[luck.below(Step.all.size)])
}

test "another tab never takes a visitor away, and nothing that's done next loses that tab's work" {
  set_time_limit(120s)
  way = each(0..5)
  var luck = random.new(way * 100 + each(0..8))
  (elsewhere, next) = (few_steps(edit luck), few_steps(edit luck))
  (other, tab) = (with_own_motif(), open_tab("/"))
  tab.set_frame_rate(1)
  for step in way_to_visit(way) { take_step(tab, step) }
  visitor = shared_label(tab)
  other.click("Adagio")
  for step in elsewhere {
    take_step(other, step)
    wait(100ms)
  }

  wait(100ms)
  expect shared_label(tab) == visitor
  work = label_saved(other)
  if next.is_empty() {
    take_step(tab, :undo)
    expect shared_label(tab) == work
  }

  // Once the tab is back on the gardener's own tree, a season there is meant to change it.
  for step in next {
    if step == :season and shared_label(tab) == work { return }
    take_step(tab, step)
    expect label_saved(tab) == work
      or labels_set_aside(tab).has(work)
      or work == label.write(Garden {})
  }
}
