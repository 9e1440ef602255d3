// Notching buds on the page.
import test_tabs { BrowserTab, css, open_blank_tab, open_tab, role, wait }
import ./detours { Detour, after_detour }
import ./geometry { point_of }
import ./listener { Listener }
import ./speaker { Speaker }
import ./tuning { wire_name }
import ./page_steps {
  after_seasons, card_title, choose, figures, forecast_pegs, leader, prune, right_arm, trunk,
  with_two_low_notches,
}
import ./wall { Peg, peg_count }

with test_tabs, Speaker = Listener {}

const to_the_left = "Notch level to the left"
const to_the_right = "Notch level to the right"

fn notch(tab: BrowserTab, shoot: Str, button: Str) {
  choose(tab, shoot)
  tab.click(button)
}

// The wire and the column of each dotted shoot, and whether it's drawn as notched or woken.
fn dotted(tab: BrowserTab) -> Text {
  pegs = List.filled_by(peg_count, i => Peg { column: i % 11 - 5, wire: i / 11 + 1 })
  var names = List<Text>()
  for i, place in forecast_pegs(tab) {
    peg = pegs.first_where(it => point_of(it).coordinates() == place) else panic("it's on no peg")
    looks = ["notched", "woken"].filter(look => {
      classes = tab.attribute(css(".forecast:nth-child({i + 1})"), "class") else ""
      classes.contains(look)
    })

    names.push("{wire_name(peg.wire)} {peg.column} {looks.join(" ")}".trim())
  }

  names.join(", ")
}

fn pressed(tab: BrowserTab) -> Int { tab.count(css(".notches [aria-pressed=true]")) }
fn notch_count(tab: BrowserTab) -> Int { tab.count(css(".notched")) }

test "a notch is dotted first, a second press takes it away, and Undo brings it back" {
  tab = open_tab("/")
  notch(tab, trunk, to_the_right)
  expect dotted(tab) == "D3 1 notched, A3 0, A3 -1"
  expect pressed(tab) == 1 and tab.attribute(to_the_right, "aria-pressed") == "true"
  tab.click(to_the_right)
  expect dotted(tab) == "A3 0, A3 -1, A3 1" and pressed(tab) == 0
  tab.click("Undo")
  expect dotted(tab) == "D3 1 notched, A3 0, A3 -1"
  tab.click("Undo")
  expect notch_count(tab) == 0 and tab.is_disabled("Undo")
}

const two_low_arms = "D3 -1 notched, D3 1 notched, D5 0, D5 -1, D5 -2"

test "notched buds grow however low and shaded they are, and no notch outlasts the season" {
  tab = with_two_low_notches()
  expect dotted(tab) == two_low_arms
  tab.click("Let a season pass")
  expect figures(tab) == "Year 5, 18 shoots, 7 voices"
  expect card_title(tab) == trunk and notch_count(tab) == 0 and pressed(tab) == 0
  for side in ["left", "right"] { choose(tab, "Level shoot on D3, 1 {side}") }
}

test "a notch gets its peg before a woken bud, and can put back a cut shoot" {
  tab = after_seasons(3)
  prune(tab, leader)
  expect dotted(tab).starts_with("D3 1 woken, ")
  notch(tab, trunk, to_the_right)
  expect dotted(tab).starts_with("D3 1 notched, D3 -1 woken, ")
  for button in [to_the_right, "Notch upright"] { tab.click(button) }
  expect dotted(tab).starts_with("A3 0 notched, D3 1 woken, ")
  tab.click("Let a season pass")
  for name in [leader, "Level shoot on D3, 1 right"] { choose(tab, name) }
}

test "a notch is refused for a shoot's peg or another notch's, and that's no step for Undo" {
  tab = after_seasons(1)
  notch(tab, trunk, "Notch upright")
  expect tab.has_text(css(".toasts"), "already has a shoot") and notch_count(tab) == 0
  expect tab.count(css(".notches .refused")) == 3
  notch(tab, right_arm, "Notch upright")
  notch(tab, leader, "Notch slanting to the right")
  expect tab.has_text(css(".toasts"), "Another notch") and pressed(tab) == 0
  expect dotted(tab).starts_with("D4 1 notched, ") and notch_count(tab) == 1
  tab.click("Undo")
  expect notch_count(tab) == 0
  tab.click("Undo")
  expect figures(tab).starts_with("Year 1") and tab.is_disabled("Undo")
}

test "a notch that would grow off the wall is refused, and that's no step for Undo" {
  tab = open_tab("/")
  for button in ["Nursery", "Plant the Espalier"] { tab.click(button) }
  notch(tab, "Upright shoot on A5, middle", "Notch upright")
  expect tab.has_text(css(".toasts"), "off the wall") and notch_count(tab) == 0
  tab.click("Undo")
  expect figures(tab).starts_with("Year 1") and tab.is_disabled("Undo")
}

test "a notch that the season has no vigor for is refused, and that's no step for Undo" {
  tab = open_tab("/")
  for button in [to_the_left, to_the_right, "Notch slanting to the right", "Notch upright"] {
    notch(tab, trunk, button)
  }

  expect tab.has_text(css(".toasts"), "Every unit") and tab.count(css(".notches .refused")) == 2
  expect dotted(tab) == "D3 -1 notched, D3 1 notched, A3 1 notched"
  for _ in 0..3 { tab.click("Undo") }
  expect tab.is_disabled("Undo")
}

test "a notch moves with its shoot in a tie, and goes with it in a cut and in the cut's preview" {
  tab = after_seasons(1)
  notch(tab, right_arm, to_the_right)
  expect dotted(tab).starts_with("A3 2 notched, ")
  tab.click("Tie level to the right")
  expect dotted(tab).starts_with("D3 2 notched, ") and pressed(tab) == 1
  tab.hover(css(".prune"))
  expect notch_count(tab) == 0
  tab.click(css(".prune"))
  expect notch_count(tab) == 0
}

test "a tie that takes a notch's peg forgets it, and Undo brings back both" {
  tab = after_seasons(1)
  notch(tab, trunk, to_the_right)
  choose(tab, right_arm)
  tab.click("Tie level to the right")
  expect notch_count(tab) == 0 and card_title(tab) == "Level shoot on D3, 1 right"
  tab.click("Undo")
  expect dotted(tab).starts_with("D3 1 notched, ") and tab.count(role(:option, right_arm)) == 1
}

test "a notch on a full wall is dotted, and grows once a cut lets the season pass" {
  tab = after_seasons(13)
  notch(tab, "Level shoot on D3, 2 right", to_the_right)
  expect dotted(tab) == "D3 3 notched" and tab.is_disabled("Let a season pass")
  prune(tab, leader)
  expect dotted(tab).starts_with("D3 3 notched, ") and forecast_pegs(tab).size == 5
  tab.click("Let a season pass")
  choose(tab, "Level shoot on D3, 3 right")
}

test "a loop plays on through a notch and its removal, and no note changes" {
  tab = after_seasons(1)
  tab.set_frame_rate(2)
  choose(tab, trunk)
  heard = [false, true].map(is_notching => {
    Speaker.heard.clear()
    tab.click("Play")
    for _ in 0..3 {
      wait(1400ms)
      if is_notching { tab.click(to_the_right) }
    }

    wait(2s)
    tab.click("Stop")
    Speaker.heard.map(note => ((note.at - Speaker.heard[0].at).round(), note.tone))
  })

  expect heard[0].size == 32 and heard[1] == heard[0] and notch_count(tab) == 1
}

test "a reload, a link, the nursery, another tab or Undo has the same notches" {
  tab = after_detour(with_two_low_notches(), each(Detour.all))
  choose(tab, trunk)
  expect dotted(tab) == two_low_arms and pressed(tab) == 2
}

test "two tabs that take turns at notching both see every notch" {
  (first, second) = (open_tab("/"), open_tab("/"))
  for (tab, button) in [(first, to_the_left), (second, to_the_right), (first, "Notch upright")] {
    notch(tab, trunk, button)
    wait(100ms)
  }

  expect [first, second].all(tab => dotted(tab) == "D3 -1 notched, D3 1 notched, A3 0 notched")
}

test "a seedling with nothing but a notch is set aside too" {
  tab = open_tab("/")
  notch(tab, trunk, to_the_right)
  for button in ["Nursery", "Plant the Fan", "Nursery", "Plant the Tree of year 1"] {
    tab.click(button)
  }

  expect dotted(tab).starts_with("D3 1 notched, ")
}

test "notches change no note of the life, and none shows while it plays" {
  tab = with_two_low_notches()
  tab.set_frame_rate(2)
  tab.click("Play its life")
  for _ in 0..10 {
    wait(1619ms)
    expect tab.is_visible("Stop") and tab.count(css(".forecast, .notches")) == 0
  }

  wait(20ms)
  expect tab.is_visible("Play") and Speaker.heard.size == 104 and dotted(tab) == two_low_arms
}

test "a link from before notches opens with none" {
  tab = open_tab("/?tree=life.5.comice.andante.0312.yyu0l0r0yu1l2r3u2yx1u7p1l5r6u5yR0u6u9l7r8.end")
  expect figures(tab).starts_with("Year 5, 15 shoots,") and notch_count(tab) == 0
}

test "on a phone the wall, Notch and Prune share the screen, even with a touch screen's tall buttons" {
  tab = open_blank_tab()
  if each(false, true) { tab.add_touch_screen() }
  tab.resize(390, 800)
  tab.visit("/?tree={each(1, 30)}.comice.allegro.031.u-0u1")
  choose(tab, leader)
  for part in [css("#tree"), css(".notches"), css(".prune")] {
    box = tab.bounding_box(part)
    expect 0.0 <= box.y and box.y + box.height <= 800.0
  }

  expect not tab.overflows_horizontally(css("html"))
}

test "the help explains notching and its limits" {
  tab = open_tab("/")
  tab.click("How it works")
  phrases = [
    "grows next season",
    "no more notches than units",
    "take the notch away",
    "None outlasts",
  ]
  expect phrases.all(phrase => tab.has_text(css(".help"), phrase))
}
