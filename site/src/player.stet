// Sends a pulse up the tree, loop after loop or once for each year of its life, and hands each note
// to the speaker as it comes due.
import widgets/toasts
import ./gardener
import ./life { Movement, movements, place_at }
import ./performance { Cue, Tone, cues }
import ./score { loop_ticks }
import ./speaker { Speaker, now_ms }
import ./tuning { degree_of_wire }

// Notes are handed over this far ahead, so that a busy page doesn't spoil their rhythm.
const lookahead_ms = 200.0

pub var is_playing = false

// The years that are being played. It's empty unless the life is playing.
var piece: List<Movement> = []

// Counts the times that the life has been started.
var life_starts = 0

// When the present loop's pulse leaves the ground, or else the piece's first.
var loop_start = 0.0

// How many ticks it has been since then, as of the latest frame.
var frame_tick = 0.0

pub live is_playing_life = not @piece.is_empty()

live place = place_at(@piece, @frame_tick.floor().to_int_clamped())
live movement_start = @piece.get(@place)?.start else 0

// The year that the page shows, which is today unless the life is playing.
pub live shown = @piece.get(@place)?.garden else gardener.garden

// How many ticks into that year's loop the pulse is.
pub live playhead: F64? = if @is_playing { @frame_tick - F64(@movement_start) } else { none }

live upcoming = cues(gardener.garden)
live loop_length = loop_ticks(gardener.garden.tree, gardener.garden.motif)

pub fn toggle() {
  if @is_playing { stop() } else { start() }
}

pub fn play_life(from: Int) {
  gardener.choose(none)
  @piece = movements(gardener.garden, from)
  @life_starts += 1
  start_pulse()
  start()
}

// Leaves a loop playing, if that's what is.
pub fn stop_life() {
  if @is_playing_life { stop() }
}

fn start() {
  @is_playing = true
  if not Speaker.wake() {
    toasts.show("This browser can't make sound, but you can still watch the sap.", kind: :warning)
  }
}

fn stop() {
  finish()
  Speaker.hush_all()
}

// The last notes ring on.
fn finish() {
  @is_playing = false
  @piece = []
}

// Sounds one note of the scale by itself, unless the tree is playing. It belongs to no shoot.
pub fn try_note(degree: Int) {
  claim before Speaker.play(tone, _) { tone.shoot < 0 }

  if @is_playing or not Speaker.wake() { return }
  hertz = gardener.garden.variety.hertz(degree_of_wire(3) + degree)
  Speaker.play(Tone { shoot: -1, timbre: :harp, hertz, loudness: 0.7, pan: 0.0 }, now_ms())
}

fn tick_at(time: F64) -> F64 { (time - @loop_start) / gardener.garden.tempo.tick_ms }

fn time_of(tick: Int) -> F64 { @loop_start + F64(tick) * gardener.garden.tempo.tick_ms }

task perform {
  run while @is_playing
  restart on gardener.revision, @life_starts

  Speaker.hush_all()
  if @is_playing_life { return await play_piece(copy @piece) }
  loop { await play_loop() }
}

fn start_pulse() {
  @loop_start = now_ms() + lookahead_ms
  @frame_tick = tick_at(now_ms())
}

fn play_loop() {
  start_pulse()
  var handed_over = -1.0
  while handed_over < F64(@loop_length) {
    handed_over = hand_over(@upcoming, 0, handed_over)
    await sleep(40ms)
  }
}

// Every year is timed from the first pulse, so no gap can open between them.
fn play_piece(piece: [Movement]) {
  start_pulse()
  for movement in piece {
    notes = cues(movement.garden)
    var handed_over = hand_over(notes, movement.start, -1.0)
    while handed_over < F64(movement.end) {
      await sleep(40ms)
      handed_over = hand_over(notes, movement.start, handed_over)
    }
  }

  left_ms = time_of(piece[piece.size - 1].end) - now_ms()
  if left_ms > 0.0 {
    await sleep(Duration.from_ms(left_ms.ceil().to_int_clamped()))
  }

  finish()
}

// Hands over what has come due since the tick `done`, of a loop that begins at the tick `start`.
// Returns the tick that it got to.
fn hand_over(notes: [Cue], start: Int, done: F64) -> F64 {
  // After a stall, the notes that were missed are dropped, or they would all sound at once.
  from = max(done, tick_at(now_ms()) - 0.5)
  until = tick_at(now_ms() + lookahead_ms)
  for cue in notes {
    if from <= F64(start + cue.tick) < until { Speaker.play(cue.tone, time_of(start + cue.tick)) }
  }

  until
}

task follow_pulse {
  run while @is_playing

  loop {
    _ = await Window.next_frame()
    @frame_tick = tick_at(now_ms())
  }
}
