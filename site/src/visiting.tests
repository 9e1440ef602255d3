// A tree from a link or from "Hear a grown tree first", which is only visited until it's changed.
import test_tabs { css, open_tab }
import ./detours { Step, friends_tree, take_step }
import ./forms { Form }
import ./garden { Garden }
import ./label
import ./listener { Listener }
import ./page_steps {
  after_seasons, figures, label_saved, labels_set_aside, shared_label, with_own_motif,
}
import ./speaker { Speaker }

with test_tabs, Speaker = Listener {}

const link = "/?tree=3.bosc.allegro.0x12.u-0L1"

test "opening a link doesn't cost a gardener their own tree" {
  tab = after_seasons(1)
  tab.visit(link)
  expect figures(tab) == "Year 3, 2 shoots, 1 voice, 1 pear"
  tab.reload()
  expect figures(tab) == "Year 2, 4 shoots, 3 voices"
  tab.visit(link)
  tab.click("Let a season pass")
  for _ in 0..2 { tab.click("Undo") }
  expect figures(tab) == "Year 2, 4 shoots, 3 voices"
}

test "a link's tree isn't saved by Undo and Redo, or by a change that's taken back" {
  tab = after_seasons(1)
  tab.visit(link)
  for button in each(["Undo", "Redo"], ["Adagio", "Undo"]) { tab.click(button) }
  expect figures(tab) == "Year 3, 2 shoots, 1 voice, 1 pear"
  tab.reload()
  expect figures(tab) == "Year 2, 4 shoots, 3 voices"
}

test "a newcomer can hear a grown tree, and then go back to their own shoot" {
  tab = open_tab("/")
  tab.click("Hear a grown tree first")
  expect tab.is_visible("Stop") and figures(tab) == "Year 7, 36 shoots, 11 voices, 8 pears"
  expect tab.count(css(".welcome")) == 0
  tab.click("Undo")
  expect figures(tab) == "Year 1, 1 shoot, 1 voice" and tab.count(css(".welcome")) == 1
}

test "hearing a grown tree doesn't cost a newcomer the motif that they've written" {
  tab = open_tab("/")
  tab.click("Step 2, E")
  tab.click("Hear a grown tree first")
  tab.reload()
  expect figures(tab) == "Year 1, 1 shoot, 1 voice" and tab.is_checked("Step 2, E")
}

type Steps = List<Step> where it.size <= 6

test "a tree is saved unless it's only being heard, and set aside when another replaces it" (
  steps: Steps,
) {
  set_time_limit(120s)
  samples: List<Text> = [friends_tree, label.write(Form.espalier.garden())]
  tab = with_own_motif()

  // What was saved when each sample was last opened.
  var beneath = Map<Text, Text>(), shown = label_saved(tab), replaced = Set<Text>()
  for step in steps {
    (was_shown, was_saved) = (copy shown, label_saved(tab))
    take_step(tab, step)
    shown = shared_label(tab)
    if step == :link or (step == :hear and shown != was_shown) { beneath[shown] = was_saved }
    expect label_saved(tab) == if samples.has(shown) { beneath[shown] } else { shown }
    if step == :reload { expect shown == was_saved }

    // A bare seedling is nobody's work.
    is_replaced = step == :start_over or (step == :season and samples.has(was_shown))
    if is_replaced and was_saved != label.write(Garden {}) { replaced.add(was_saved) }
    expect labels_set_aside(tab).sorted() == replaced.keys().sorted()
  }
}
