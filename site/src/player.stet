// Sends a pulse up the tree, loop after loop, and hands each note to the speaker as it comes due.
import widgets/toasts
import ./gardener
import ./performance { Tone, cues }
import ./score { loop_ticks }
import ./speaker { Speaker, now_ms }
import ./tuning { degree_of_wire }

// Notes are handed over this far ahead, so that a busy page doesn't spoil their rhythm.
const lookahead_ms = 200.0

pub var is_playing = false

// When the present loop's pulse leaves the ground.
var loop_start = 0.0

// How many ticks into the loop the pulse is, as of the latest frame.
var frame_tick = 0.0

pub live playhead: F64? = if @is_playing { @frame_tick } else { none }

live upcoming = cues(gardener.garden)
live loop_length = loop_ticks(gardener.garden.tree, gardener.garden.motif)

pub fn toggle() {
  @is_playing = not @is_playing
  if not @is_playing {
    Speaker.hush_all()
  } else if not Speaker.wake() {
    toasts.show("This browser can't make sound, but you can still watch the sap.", kind: :warning)
  }
}

// Sounds one note of the scale by itself, unless the tree is playing. It belongs to no shoot.
pub fn try_note(degree: Int) {
  claim before Speaker.play(tone, _) { tone.shoot < 0 }

  if @is_playing or not Speaker.wake() { return }
  hertz = gardener.garden.variety.hertz(degree_of_wire(3) + degree)
  Speaker.play(Tone { shoot: -1, timbre: :harp, hertz, loudness: 0.7, pan: 0.0 }, now_ms())
}

fn tick_at(time: F64) -> F64 { (time - @loop_start) / gardener.garden.tempo.tick_ms }

task perform {
  run while @is_playing
  restart on gardener.revision

  Speaker.hush_all()
  loop { await play_loop() }
}

fn play_loop() {
  @loop_start = now_ms() + lookahead_ms
  @frame_tick = tick_at(now_ms())
  var handed_over = -1.0
  while handed_over < F64(@loop_length) {
    // After a stall, the notes that were missed are dropped, or they would all sound at once.
    from = max(handed_over, tick_at(now_ms()) - 0.5)
    handed_over = tick_at(now_ms() + lookahead_ms)
    for cue in @upcoming {
      if from <= F64(cue.tick) < handed_over {
        Speaker.play(cue.tone, @loop_start + F64(cue.tick) * gardener.garden.tempo.tick_ms)
      }
    }

    await sleep(40ms)
  }
}

task follow_pulse {
  run while @is_playing

  loop {
    _ = await Window.next_frame()
    @frame_tick = tick_at(now_ms())
  }
}
