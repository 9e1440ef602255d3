// These listen to what the browser's own audio engine makes of the tree.
import test_tabs { BrowserTab, becomes_true, css, open_tab, wait }
import ./label
import ./page_steps { after_seasons, leader, prune }

with test_tabs

// The left channel of the recording, from -1 to 1.
fn recorded(tab: BrowserTab, what: Str = "one loop") -> List<F64> {
  tab.click("Share")
  tab.click("Download {what} as sound")
  expect becomes_true(30s, () => not tab.downloads().is_empty())
  bytes = tab.downloads()[0].body
  List.filled_by((bytes.size - 44) / 4, i => F64(i16.wrap(bytes.le16(44 + 4 * i) else 0)) / 32767.0)
}

// How much of a pitch there is in the fifth of a second from a moment.
fn strength(wave: [F64], hertz: F64, from_ms: Int) -> F64 {
  var x = 0.0, y = 0.0
  for i, sample in wave[from_ms * 32..(from_ms + 200) * 32] {
    angle = 6.283185 * hertz * F64(i) / 32000.0
    x += sample * angle.cos()
    y += sample * angle.sin()
  }

  x.hypot(y)
}

test "the recording of one shoot has the motif's pitches, each starting at its own time" {
  set_time_limit(120s)
  wave = recorded(open_tab("/"))
  expect wave.size == 136_000
  for (hertz, start) in [(220.0, 250), (164.8, 500), (185.0, 750)] {
    expect strength(wave, hertz, start + 20) > 3.0 * strength(wave, hertz, start - 220)
  }
}

test "a recording's file is named for the tree's year" {
  set_time_limit(120s)
  tab = after_seasons(3)
  tab.click("Share")
  for done, what in ["one loop", "its life"] {
    tab.click("Download {what} as sound")
    expect becomes_true(30s, () => tab.downloads().size > done)
  }

  expect tab.downloads().map(file => file.name)
    == ["pear-tree-fugue-year-4.wav", "pear-tree-fugue-life-to-year-4.wav"]
}

test "the recording of a full wall is loud enough, and doesn't clip" {
  set_time_limit(120s)
  peak = recorded(after_seasons(13)).map(sample => sample.abs()).max() else 0.0
  expect 0.3 < peak < 0.99
}

fn peak_of(wave: [F64]) -> F64 { wave.map(sample => sample.abs()).max() else 0.0 }

test "the recording of a life has each year at its own time, and then the echo" {
  set_time_limit(120s)
  tab = after_seasons(3)
  prune(tab, leader)
  tab.click("Let a season pass")
  wave = recorded(tab, what: "its life")
  expect wave.size == (23_750 + 2_575) * 32
  for year in [0, 1750, 5000, 9750, 16000] {
    for (hertz, start) in [(220.0, year + 250), (164.8, year + 500), (185.0, year + 750)] {
      expect strength(wave, hertz, start + 20) > 2.0 * strength(wave, hertz, start - 220)
    }
  }

  expect peak_of(wave[23_750 * 32..]) > 0.001 and peak_of(wave) < 0.99
}

test "a life's recording is just the recordings of its years' loops, laid end to end" {
  set_time_limit(120s)
  var expected = List<F64>()
  for (year, start_ms) in [(1, 0), (2, 1620), (3, 5400)] {
    link = if year == 1 { "1.bosc.allegro.xxx031.u" } else { "{year}.bosc.allegro.xxx031.u-0L2" }
    one_loop = recorded(open_tab("/?tree={link}", browser: "year {year}"))
    expected.grow_by(start_ms * 32 + one_loop.size - expected.size, 0.0)
    for i, sample in one_loop { expected[start_ms * 32 + i] += sample }
  }

  wave = recorded(open_tab("/?tree=3.bosc.allegro.xxx031.u-0L2"), what: "its life")
  for i, sample in expected { expect wave[i].is_near(sample, 0.001) }
}

test "a bell that rings past the end of a life dies away, and so does its echo" {
  set_time_limit(120s)
  wave = recorded(open_tab("/?tree=3.bosc.allegro.xx1.u-0L1"), what: "its life")

  // Each loop takes 2160 ms, and the bell rings for 2600 from 1260 into the last.
  expect wave.size == (2 * 2160 + 1260 + 2600 + 2500) * 32
  expect peak_of(wave[wave.size - 50 * 32..]) == 0.0
}

const long_life = "30.comice.adagio.012345.u-0L1-1L1-2L1-3L1-4L1-5u1-6R1-7R1"

test "a life of over ten minutes gives a message and no file, but can be played and gives a loop" {
  set_time_limit(120s)
  tab = open_tab("/?tree={long_life}")
  for button in ["Play its life", "Stop", "Share", "Download its life as sound"] {
    tab.click(button)
  }

  wait(1s)
  expect tab.has_text(css(".toasts"), "over ten minutes") and tab.downloads().is_empty()
  tab.click("Done")
  expect recorded(tab).size == (33_660 + 2_500) * 32
}

test "a life of just ten minutes isn't too long" {
  // Each of these 20 loops takes 240 ticks, until the last shoot is tied less steeply.
  text = "30.comice.andante.012345.u-0L1-1L1-2L1-3L1-4L1-5r1-6R1-7R1-8R1-9u1"
  garden = label.read(text) else panic("it couldn't be read")
  expect loop_seconds(garden) == 30.0 and not is_too_long(garden)
  expect is_too_long(garden.after_tie(garden.tree.shoots[10], :up_right))
}

test "each year's first note is struck as hard as the same note later on" {
  set_time_limit(120s)
  wave = recorded(open_tab("/?tree=2.comice.adagio.0xxxx0.u"), what: "its life")
  peaks = [0, 1700, 3060, 4760].map(start => peak_of(wave[start * 32..(start + 40) * 32]))
  expect peaks.all(peak => peak.is_near(peaks[1], 0.1 * peaks[1]))
}

test "the first note of one loop is struck as hard as in the life" {
  set_time_limit(120s)
  one_loop = recorded(open_tab("/"))
  life = recorded(open_tab("/", browser: "life"), what: "its life")
  expect peak_of(one_loop[..40 * 32]) > 0.1
  for i in 0..250 * 32 { expect one_loop[i].is_near(life[i], 0.001) }
}
