import test_tabs { css, open_tab, wait }
import ./garden { Garden, Tempo }
import ./label
import ./listener { Listener, part }
import ./motif { Motif }
import ./sketches { scramble }
import ./page_steps { choose }
import ./wall { Heading }
import ./wording { name_of }

with test_tabs, Speaker = Listener {}

test "the page is silent until Play, and then loops the motif until Stop" {
  tab = open_tab("/")
  wait(1s)
  expect Speaker.heard.is_empty()
  tab.click("Play")
  wait(1500ms)
  expect part(Speaker.heard, 0) == [(0, 147), (250, 220), (500, 165), (750, 185)]
  wait(1500ms)
  expect Speaker.heard.size == 8
  tab.click("Stop")
  wait(5s)
  expect Speaker.heard.size == 8 and tab.count(css(".pulse")) == 0
}

test "the pulse divides at the fork, and no branch sounds before it gets there" {
  tab = open_tab("/")
  tab.click("Let a season pass")
  tab.click("Play")
  wait(700ms)
  expect tab.count(css(".pulse")) == 1
  wait(1s)
  expect tab.count(css(".pulse")) == 3
  wait(750ms)
  expect tab.count(css(".pulse")) == 2
  expect part(Speaker.heard, 1) == [(1000, 220), (1250, 330), (1500, 247), (1750, 294)]
  expect part(Speaker.heard, 2) == [(1000, 220), (1375, 330), (1750, 247), (2125, 294)]
}

test "a season ends the loop, and the next pulse starts from the ground" {
  tab = open_tab("/")
  tab.click("Play")
  wait(600ms)
  tab.click("Let a season pass")
  wait(1100ms)
  expect part(Speaker.heard, 0).map(note => note.0) == [0, 250, 600, 850, 1100, 1350]
  expect part(Speaker.heard, 1).map(note => note.0) == [1600]
}

test "pressing Play and Stop quickly never doubles a note" {
  tab = open_tab("/")
  for label in ["Play", "Stop", "Play", "Stop", "Play"] {
    tab.click(label)
    wait(50ms)
  }

  wait(1s)
  expect part(Speaker.heard, 0).map(note => note.0) == [0, 250, 500, 750]
}

test "a browser with no sound says so, and still shows the sap" {
  Speaker.has_sound = false
  tab = open_tab("/")
  tab.click("Play")
  wait(500ms)
  expect tab.has_text(css(".toast"), "can't make sound") and tab.count(css(".pulse")) == 1
}

type Growth = List<(u8, Heading)> where it.size <= 12
type Percent = Int where 0 <= it <= 100

test "whenever a cut is made, the page plays every cue on time but the branch's later ones" (
  growth: Growth,
  motif: Motif,
  tempo: Tempo,
  pick: u8,
  moment: Percent,
) {
  set_time_limit(5m)
  garden = Garden { tree: scramble(growth), year: 3, motif, tempo }
  base = garden.tree.shoots[garden.tree.shoots.size - 1 - Int(pick) % garden.tree.shoots.size]
  pruned = garden.after_cut(base) catch _ { return }

  // A cut may shorten the loop, so only the shorter one is listened to.
  length = F64(loop_ticks(pruned.tree, motif)) * tempo.tick_ms
  tab = open_tab("/?tree={label.write(garden)}")
  tab.set_frame_rate(1)
  choose(tab, name_of(base))
  tab.click("Play")
  start = now_ms() + lookahead_ms
  wait(Duration.from_ms(length.to_int_clamped() * moment / 100))
  tab.click(css(".prune"))
  cut_at = now_ms() - start
  wait(Duration.from_ms((length - cut_at).to_int_clamped()))

  // A pear that the cut ripens may or may not ring in this loop.
  old_bells = cues(garden).filter(cue => cue.tone.timbre == :bell).map(cue => cue.tone.shoot)
  heard = Speaker.heard
    .filter(note => note.tone.timbre != :bell or old_bells.has(note.tone.shoot))
    .map(note => ((note.at - start).round(), note.tone))
    .filter(note => note.0 < length)
  due = cues(garden)
    .map(cue => (F64(cue.tick) * tempo.tick_ms, cue.tone))
    .filter(note => note.0 <= cut_at or pruned.tree.shoot(note.1.shoot) is not none)
  expect in_order(heard) == in_order(due)
}

fn in_order(notes: [(F64, Tone)]) -> List<(Int, Int, Int, Int)> {
  notes
    .map(
      ((at, tone)) => (
        at.to_int_clamped(),
        tone.shoot,
        Int(tone.timbre),
        tone.hertz.to_int_clamped(),
      )
    )
    .sorted()
}
