// Ways in which a page test leaves the tree that it's on.
import test_tabs { BrowserTab, css, open_tab }
import ./page_steps { shared_link }

// Each of these should come back to the very same tree.
pub type Detour = reload | link | nursery | other_tab | undo_and_redo | undone_season

// Returns the tab that shows the tree afterward.
pub fn after_detour(tab: BrowserTab, detour: Detour) -> BrowserTab {
  match detour {
    :reload => tab.reload()
    :link => return open_tab(shared_link(tab), browser: "friend")
    :nursery => {
      year = tab.texts(css(".figures li"))[0].lower_ascii()
      for button in ["Nursery", "Plant the Fan"] { tab.click(button) }
      tab.reload()
      for button in ["Nursery", "Plant the Tree of {year}"] { tab.click(button) }
    }
    :other_tab => return open_tab("/")
    :undo_and_redo => for button in ["Undo", "Redo"] { tab.click(button) }
    :undone_season => for button in ["Let a season pass", "Undo"] { tab.click(button) }
  }

  tab
}

// It's in its first year, so the page still offers a grown tree to hear.
pub const friends_tree = "life.1.bosc.allegro.0x12.ytr0.end"

// These may leave one tree for another.
pub type Step = link | hear | start_over | season | undo | redo | reload

pub fn take_step(tab: BrowserTab, step: Step) {
  match step {
    :link => tab.visit("/?tree={friends_tree}")
    :hear => if tab.is_visible("Hear a grown tree first") { tab.click("Hear a grown tree first") }
    :start_over => for button in ["Nursery", "Start over from one shoot"] { tab.click(button) }
    :season => tab.press("s")
    :undo => tab.press("ctrl+z")
    :redo => tab.press("ctrl+shift+z")
    :reload => tab.reload()
  }
}
