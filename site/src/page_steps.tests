// Steps and questions that the page tests share.
import json
import test_tabs { BrowserTab, css, open_tab, role }
import ./shelf { Shelf }

pub const left_arm = "Slanting shoot on A3, 1 left"
pub const right_arm = "Slanting shoot on A3, 1 right"
pub const leader = "Upright shoot on A3, middle"
pub const trunk = "Upright shoot on D3, middle"

pub fn after_seasons(count: Int) -> BrowserTab {
  tab = open_tab("/")
  for _ in 0..count { tab.click("Let a season pass") }
  tab
}

pub fn choose(tab: BrowserTab, name: Str) { tab.click(role(:option, name)) }

pub fn prune(tab: BrowserTab, name: Str) {
  choose(tab, name)
  tab.click(css(".prune"))
}

// A page on which a newcomer has written a motif and nothing more.
pub fn with_own_motif() -> BrowserTab {
  tab = open_tab("/")
  tab.set_frame_rate(1)
  tab.click("Step 2, E")
  tab.reload()
  tab
}

pub fn with_two_low_notches() -> BrowserTab {
  tab = after_seasons(3)
  choose(tab, trunk)
  for side in ["left", "right"] { tab.click("Notch level to the {side}") }
  tab
}

pub fn with_leader_cut_in_year_4() -> BrowserTab {
  tab = after_seasons(3)
  prune(tab, leader)
  tab.click("Let a season pass")
  tab
}

pub fn figures(tab: BrowserTab) -> Text { tab.texts(css(".figures li")).join(", ") }
pub fn card_title(tab: BrowserTab) -> Text { tab.texts(css(".shoot-card h2")).join("") }

// The pegs that the forecast's buds are drawn at, in the picture's units.
pub fn forecast_pegs(tab: BrowserTab) -> List<Text> {
  List.filled_by(tab.count(css(".forecast")), i => {
    transform = tab.attribute(css(".forecast:nth-child({i + 1}) .bud"), "transform") else ""
    transform.cut('(').1?.cut(')').0 else ""
  })
}

// The label in the link that Share offers.
pub fn shared_label(tab: BrowserTab) -> Text {
  tab.click("Share")
  label = tab.value("Link").cut_text("?tree=").1 else panic("a link has a tree")
  tab.click("Done")
  label
}

pub fn shared_link(tab: BrowserTab) -> Text { "/?tree={shared_label(tab)}" }

pub fn label_saved(tab: BrowserTab) -> Text {
  json.decode<Text>(tab.stored(:local, "pear-tree") else panic("a tree has been saved"))
}

pub fn labels_set_aside(tab: BrowserTab) -> List<Text> {
  json.decode<Shelf>(tab.stored(:local, "pear-tree-set-aside") else `{}`).labels
}

// Where each leaf and each blossom is drawn, shoot by shoot.
pub fn foliage(tab: BrowserTab) -> List<Text> {
  var places = List<Text>()
  for group in 1..=tab.count(css(".sprouting")) {
    within = ".sprouting:nth-child({group} of .sprouting)"
    for leaf in 1..=tab.count(css("{within} .leaf")) {
      places.push(tab.attribute(css("{within} .leaf:nth-child({leaf})"), "style") else "")
    }

    if tab.count(css("{within} .blossom")) > 0 {
      places.push(tab.attribute(css("{within} .blossom"), "style") else "")
    }
  }

  places
}
