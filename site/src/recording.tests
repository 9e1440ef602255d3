// These listen to what the browser's own audio engine makes of the tree.
import test_tabs { BrowserTab, becomes_true, open_tab }
import ./visitor { after_seasons }

with test_tabs

// The left channel of the recording, from -1 to 1.
fn recorded(tab: BrowserTab) -> List<F64> {
  tab.click("Share")
  tab.click("Download one loop as sound")
  expect becomes_true(30s, () => not tab.downloads().is_empty())
  bytes = tab.downloads()[0].body
  List.filled_by((bytes.size - 44) / 4, i => F64(i16.wrap(bytes.le16(44 + 4 * i) else 0)) / 32767.0)
}

// How much of a pitch there is in the fifth of a second from a moment.
fn strength(wave: [F64], hertz: F64, from_ms: Int) -> F64 {
  var x = 0.0, y = 0.0
  for i, sample in wave[from_ms * 32..(from_ms + 200) * 32] {
    angle = 6.283185 * hertz * F64(i) / 32000.0
    x += sample * angle.cos()
    y += sample * angle.sin()
  }

  x.hypot(y)
}

test "the recording of one shoot has the motif's pitches, each starting at its own time" {
  set_time_limit(120s)
  wave = recorded(open_tab("/"))
  expect wave.size == 136_000
  for (hertz, start) in [(220.0, 250), (164.8, 500), (185.0, 750)] {
    expect strength(wave, hertz, start + 20) > 3.0 * strength(wave, hertz, start - 220)
  }
}

test "a full wall is loud enough, and doesn't clip" {
  set_time_limit(120s)
  peak = recorded(after_seasons(13)).map(sample => sample.abs()).max() else 0.0
  expect 0.3 < peak < 0.99
}
