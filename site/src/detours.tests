// Ways in which a page test leaves the tree that it's on.
import test_tabs { BrowserTab, css, open_tab }
import ./page_steps { shared_link }

// Each of these should come back to the very same tree.
pub type Detour = reload | link | nursery | other_tab | undo_and_redo | undone_season

// Returns the tab that shows the tree afterward.
pub fn after_detour(tab: BrowserTab, detour: Detour) -> BrowserTab {
  match detour {
    :reload => tab.reload()
    :link => return open_tab(shared_link(tab), browser: "friend")
    :nursery => {
      year = tab.texts(css(".figures li"))[0].lower_ascii()
      for button in ["Nursery", "Plant the Fan"] { tab.click(button) }
      tab.reload()
      for button in ["Nursery", "Plant the Tree of {year}"] { tab.click(button) }
    }
    :other_tab => return open_tab("/")
    :undo_and_redo => for button in ["Undo", "Redo"] { tab.click(button) }
    :undone_season => for button in ["Let a season pass", "Undo"] { tab.click(button) }
  }

  tab
}
