// Hearing and seeing the tree's life on the page.
import test_tabs { BrowserTab, css, open_tab, role, wait }
import ./detours { Detour, after_detour }
import ./garden { Garden }
import ./label
import ./listener { Listener, part }
import ./motif { Motif, first_motif }
import ./performance { Tone }
import ./score { loop_ticks }
import ./sketches { Act, after }
import ./speaker { Speaker, now_ms }
import ./page_steps {
  after_seasons, card_title, choose, figures, foliage, leader, left_arm, shared_link,
  with_leader_cut_in_year_4,
}

with test_tabs, Speaker = Listener {}

const today = "Year 4, 13 shoots, 5 voices"

// Clicks, and waits for the first pulse to leave the ground.
fn begin(tab: BrowserTab, button: Str = "Play its life") {
  Speaker.heard.clear()
  tab.click(button)
  wait(200ms)
}

// When the trunk began each of its phrases, for a motif with this many notes.
fn pulses(notes: Int = 4) -> List<Int> { part(Speaker.heard, 0).chunks(notes).map(it => it[0].0) }

test "the life plays a loop of each year, end to end, and then stops" {
  tab = after_seasons(3)
  tab.set_frame_rate(2)
  begin(tab)
  wait(15990ms)
  expect tab.is_visible("Stop")
  wait(20ms)
  expect tab.is_visible("Play") and figures(tab) == today
  wait(5s)
  expect pulses() == [0, 1750, 5000, 9750] and Speaker.heard.size == 104
}

test "every year of the life has today's music" {
  tab = after_seasons(3)
  tab.set_frame_rate(2)
  for button in ["Allegro", "Shorten the motif"] { tab.click(button) }
  begin(tab)
  wait(9170ms)
  expect tab.is_visible("Stop")
  wait(20ms)
  expect tab.is_visible("Play") and pulses(notes: 3) == [0, 1080, 2970, 5670]
  expect Speaker.heard.size == 78
}

test "the life replaces a loop, which doesn't come back" {
  tab = after_seasons(1)
  tab.set_frame_rate(2)
  tab.click("Play")
  wait(1100ms)
  tab.click("Play its life")
  wait(10s)
  expect pulses() == [0, 1100, 2850] and Speaker.heard.size == 4 + 4 + 16
}

test "the wall, the figures and the roll change as each year's pulse leaves the ground" {
  tab = after_seasons(2)
  begin(tab)
  wait(1730ms)
  expect figures(tab) == "Year 1, 1 shoot, 1 voice" and tab.count(css(".wood")) == 1
  expect tab.count(css(".note")) == 4 and tab.texts(css(".length")) == ["One loop, 1.8 s"]
  wait(40ms)
  expect figures(tab) == "Year 2, 4 shoots, 3 voices" and tab.count(css(".wood")) == 4
  expect tab.count(css(".note")) == 16 and tab.texts(css(".length")) == ["One loop, 3.3 s"]
  expect tab.count(css(".pulse")) == 1 and tab.count(css(".forecast, .welcome")) == 0
  wait(1200ms)
  expect tab.count(css(".pulse")) == 3
  wait(2100ms)
  expect figures(tab) == "Year 3, 8 shoots, 4 voices" and tab.count(css(".forecast")) == 0
  tab.click("Stop")
  expect tab.count(css(".forecast")) == 5
}

test "no shoot can be chosen, tied or cut while the life plays, and a season acts on today's tree" {
  tab = after_seasons(3)
  tab.set_frame_rate(4)
  choose(tab, leader)
  begin(tab)
  wait(3s)
  expect figures(tab) == "Year 2, 4 shoots, 3 voices"
  tab.press("x")
  choose(tab, left_arm)
  for key in ["x", "1", "up", "x"] { tab.press(key) }
  tab.point_at(css("#tree"), 500.0, 480.0)
  tab.pointer_down()
  tab.point_at(css("#tree"), 440.0, 550.0)
  expect tab.count(css(".dragging, .ring, .shears")) == 0
  expect tab.attribute(css("#tree"), "aria-readonly") == "true"
  tab.pointer_up()
  expect card_title(tab) == "Tend the tree" and tab.count(role(:option, left_arm)) == 1
  expect figures(tab) == "Year 2, 4 shoots, 3 voices" and tab.is_visible("Stop")
  tab.click("Let a season pass")
  expect figures(tab).starts_with("Year 5, 18 shoots") and tab.is_visible("Play")
}

type Ending = stop | key | season | undo | redo | plant | motif | variety | tempo | other_tab

table shown_after(ending: Ending) -> Str {
  :season or :redo or :other_tab => "Year 5, 18 shoots, 5 voices"
  :undo                          => "Year 3, 8 shoots, 4 voices"
  :plant                         => "Year 7, 36 shoots, 11 voices, 8 pears"
  else                           => today
}

test "Stop or any change ends the life, and today's tree returns" {
  ending = Ending.all[each(0..Ending.all.size)]
  tab = after_seasons(4)
  tab.set_frame_rate(2)
  tab.click("Undo")
  begin(tab)
  wait(2600ms)
  match ending {
    :stop => tab.click("Stop")
    :key => tab.press("p")
    :season => tab.click("Let a season pass")
    :undo => tab.click("Undo")
    :redo => tab.click("Redo")
    :plant => for button in ["Nursery", "Plant the Espalier"] { tab.click(button) }
    :motif => tab.click("Lengthen the motif")
    :variety => tab.click("Bosc")
    :tempo => tab.click("Adagio")
    :other_tab => open_tab("/").click("Let a season pass")
  }

  wait(5s)
  expect figures(tab) == shown_after(ending) and tab.is_visible("Play")

  // The arms' first notes had been handed over, and are never heard.
  expect Speaker.heard.size == 8
}

test "planting the very tree whose life is playing ends the life" {
  tab = open_tab("/")
  for button in ["Play its life", "Nursery", "Start over from one shoot"] { tab.click(button) }
  expect tab.is_visible("Play") and tab.is_disabled("Undo")
}

test "a note that's picked during the life ends it, and is heard" {
  tab = after_seasons(1)
  begin(tab)
  tab.click("Step 1, high D")
  wait(1s)
  expect part(Speaker.heard, -1) == [(0, 587)] and tab.is_visible("Play")
}

test "a newcomer who's hearing the seedling's life can still hear a grown tree" {
  tab = open_tab("/")
  tab.set_frame_rate(2)
  tab.click("Play its life")
  begin(tab, button: "Hear a grown tree first")
  wait(2s)
  expect tab.is_visible("Stop") and figures(tab).starts_with("Year 7") and Speaker.heard.size > 8
}

test "listening saves nothing and adds no step, even to an older save or a visitor" {
  tab = open_tab("/")
  older = `"3.bosc.allegro.0x12.u-0L2"`
  tab.store(:local, "pear-tree", older)
  is_visiting = each(false, true)
  tab.visit(if is_visiting { "/?tree=2.comice.allegro.031.u-0u2" } else { "/" })
  tab.set_frame_rate(2)
  for button in ["Play its life", "Stop", "Play its life"] { tab.click(button) }
  wait(10s)
  expect tab.is_visible("Play") and tab.stored(:local, "pear-tree") == older
  expect tab.stored(:local, "pear-tree-set-aside") is none
  if is_visiting { tab.click("Undo") }
  expect tab.is_disabled("Undo") and figures(tab).starts_with("Year 3, 2 shoots")
}

// What has been heard, in the milliseconds since `zero`.
fn timed(zero: F64) -> List<(F64, Tone)> {
  Speaker.heard.map(note => ((note.at - zero).round(), note.tone))
}

// A shoot is picked by its place. The second of these has a pear that's shaded out.
const lives: List<List<Act>> = [
  [:season, :season, :season, :cut(1), :season],
  [:season, :season, :tie(3, :right), :season, :season],
  [:season, :cut(1), :tie(0, :up_right), :season, :cut(2), :tie(0, :up_left)],
]

test "each year has just the notes that Play gave its tree, whatever was done later" {
  set_time_limit(120s)
  motif = each(first_motif, Motif { steps: [none, 0, none] })
  var garden = Garden { motif, tempo: :allegro }, left = List<Garden>()
  for act in lives[each(0..lives.size)] {
    if act == :season { left.push(garden) }
    garden = after(garden, act)
  }

  left.push(garden)
  tab = open_tab("/")
  tab.set_frame_rate(1)
  var expected = List<(F64, Tone)>(), start_ms = 0
  for then in left {
    tab.visit("/?tree={label.write(then)}")
    length_ms = loop_ticks(then.tree, motif) * 90
    begin(tab, button: "Play")
    zero = now_ms() - F64(start_ms)
    wait(Duration.from_ms(length_ms - 100))
    tab.click("Stop")
    expected.extend(timed(zero))
    start_ms += length_ms
  }

  begin(tab)
  first_pulse = now_ms()
  wait(Duration.from_ms(start_ms + 1000))
  expect in_order(timed(first_pulse)) == in_order(expected)
}

fn in_order(notes: [(F64, Tone)]) -> List<(F64, Tone)> {
  notes.sorted_by(((at, tone)) => (at.to_int_clamped(), tone.shoot, Int(tone.timbre)))
}

fn row(tab: BrowserTab) -> List<Text> { tab.texts(css("#years button")) }
fn marked(tab: BrowserTab) -> List<Text> { tab.texts(css("#years [aria-current=true]")) }

test "the row marks the year that's playing, and starts the life from any year" {
  tab = after_seasons(3)
  tab.set_frame_rate(4)
  expect row(tab) == ["1", "2", "3", "4"] and marked(tab).is_empty()
  begin(tab)
  wait(3s)
  expect marked(tab) == ["2"]
  begin(tab, button: "Play from year 3")
  expect marked(tab) == ["3"]
  wait(10990ms)
  expect marked(tab) == ["4"]
  wait(20ms)
  expect marked(tab).is_empty() and tab.is_visible("Play")
  expect pulses() == [0, 4750] and Speaker.heard.size == 32 + 52
}

test "the year that's playing can be started again" {
  tab = after_seasons(1)
  begin(tab, button: "Play from year 2")
  wait(900ms)
  tab.click("Play from year 2")
  wait(1200ms)
  expect pulses() == [0, 1100] and part(Speaker.heard, 1)[0].0 == 2100
}

test "the row is one stop for Tab, and the keys move along it" {
  tab = after_seasons(3)
  tab.focus("Play its life")
  for (key, year) in [("tab", 1), ("left", 4), ("home", 1), ("end", 4), ("left", 3)] {
    tab.press(key)
    expect tab.is_focused("Play from year {year}") and marked(tab).is_empty()
  }

  tab.press(each("enter", "space"))
  expect marked(tab) == ["3"]
  tab.press("shift+tab")
  expect tab.is_focused("Play its life")
  tab.press("tab")
  expect tab.is_focused("Play from year 3")
}

test "Undo brings back a year that a season pushed out" {
  tab = open_tab("/?tree=30.comice.andante.0312.u")
  expect row(tab) == List.filled_by(20, i => "{11 + i}")
  tab.click("Let a season pass")
  expect row(tab) == List.filled_by(20, i => "{12 + i}")
  tab.click("Undo")
  expect row(tab) == List.filled_by(20, i => "{11 + i}")
}

// How many shoots the wall shows in each year.
fn sizes(tab: BrowserTab) -> List<Int> {
  row(tab).map(year => {
    tab.click("Play from year {year}")
    tab.count(css(".wood"))
  })
}

test "a shoot that was cut is seen and heard only in its own years, until Undo" {
  tab = with_leader_cut_in_year_4()
  tab.set_frame_rate(1)
  expect sizes(tab) == [1, 4, 8, 10, 15]
  begin(tab)
  wait(24s)
  expect part(Speaker.heard, 1).chunks(4).map(it => it[0].0) == [2750, 6000]
  expect Speaker.heard.size == 152
  for _ in 0..2 { tab.click("Undo") }
  expect sizes(tab) == [1, 4, 8, 13]
}

test "a reload, a link, the nursery, another tab or Undo gives back the same life" {
  set_time_limit(120s)
  pruned = with_leader_cut_in_year_4()
  link = shared_link(pruned)
  tab = after_detour(pruned, each(Detour.all))
  expect sizes(tab) == [1, 4, 8, 10, 15] and shared_link(tab) == link
}

test "a shoot's leaves keep their places from year to year, after a reload too" {
  tab = with_leader_cut_in_year_4()
  tab.reload()
  var earlier = List<Text>()
  for year in 1..=5 {
    tab.click("Play from year {year}")
    leaves = foliage(tab).filter(place => place.contains("scale"))

    // The leader and the shoot above it go in year 4.
    expect earlier.count(leaf => not leaves.has(leaf)) == if year == 4 { 8 } else { 0 }
    expect leaves.size == 4 * tab.count(css(".wood"))
    earlier = leaves
  }
}

test "on a phone the wall and Prune share the screen, and the year that's playing stays in sight" {
  tab = open_tab("/?tree={each(30, 1_000_000_000)}.comice.allegro.031.u-0u2")
  tab.resize(390, 800)
  choose(tab, leader)
  button = tab.bounding_box(css(".prune"))
  expect tab.bounding_box(css("#tree")).y >= 0.0 and button.y + button.height <= 800.0
  expect not tab.overflows_horizontally(css("html"))
  tab.set_frame_rate(2)
  begin(tab)
  wait(20s)
  mark = tab.bounding_box(css("#years [aria-current=true]"))
  expect tab.bounding_box(css("#years")).x <= mark.x and mark.x + mark.width <= 390.0
}
