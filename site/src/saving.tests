// What's kept in the browser, however a gardener mixes their own work with other trees.
import json
import test_tabs { BrowserTab, open_tab }
import ./forms { Form }
import ./garden { Garden }
import ./label
import ./listener { Listener }
import ./shelf { Shelf }
import ./speaker { Speaker }

with test_tabs, Speaker = Listener {}

// It's in its first year, so the page still offers a grown tree to hear.
const friends_tree = "life.1.bosc.allegro.0x12.ytr0.end"

type Step = link | hear | start_over | season | undo | redo | reload
type Steps = List<Step> where it.size <= 6

fn take_step(tab: BrowserTab, step: Step) {
  match step {
    :link => tab.visit("/?tree={friends_tree}")
    :hear => if tab.is_visible("Hear a grown tree first") { tab.click("Hear a grown tree first") }
    :start_over => for button in ["Nursery", "Start over from one shoot"] { tab.click(button) }
    :season => tab.press("s")
    :undo => tab.press("ctrl+z")
    :redo => tab.press("ctrl+shift+z")
    :reload => tab.reload()
  }
}

// A page on which a newcomer has written a motif and nothing more.
fn with_own_motif() -> BrowserTab {
  tab = open_tab("/")
  tab.set_frame_rate(1)
  tab.click("Step 2, E")
  tab.reload()
  tab
}

fn label_shown(tab: BrowserTab) -> Text {
  tab.click("Share")
  link = tab.value("Link")
  tab.click("Done")
  link.cut('=').1 else panic("a link has a tree")
}

fn label_saved(tab: BrowserTab) -> Text {
  json.decode<Text>(tab.stored(:local, "pear-tree") else panic("a tree has been saved"))
}

fn labels_set_aside(tab: BrowserTab) -> List<Text> {
  json.decode<Shelf>(tab.stored(:local, "pear-tree-set-aside") else `{}`).labels
}

test "a tree is saved unless it's only being heard, and set aside when another replaces it" (
  steps: Steps,
) {
  set_time_limit(120s)
  samples: List<Text> = [friends_tree, label.write(Form.espalier.garden())]
  tab = with_own_motif()

  // What was saved when each sample was last opened.
  var beneath = Map<Text, Text>(), shown = label_saved(tab), replaced = Set<Text>()
  for step in steps {
    (was_shown, was_saved) = (copy shown, label_saved(tab))
    take_step(tab, step)
    shown = label_shown(tab)
    if step == :link or (step == :hear and shown != was_shown) { beneath[shown] = was_saved }
    expect label_saved(tab) == if samples.has(shown) { beneath[shown] } else { shown }
    if step == :reload { expect shown == was_saved }

    // A bare seedling is nobody's work.
    is_replaced = step == :start_over or (step == :season and samples.has(was_shown))
    if is_replaced and was_saved != label.write(Garden {}) { replaced.add(was_saved) }
    expect labels_set_aside(tab).sorted() == replaced.keys().sorted()
  }
}
