// The page's only way to make a sound, so that a test can listen in its place.
import browser
import ./performance { Tone }
import ./studio { Studio }
import ./timing { is_too_late, matched_lead, start_time }

pub port Speaker {
  // A browser allows sound only after a click or a key press, so call this in a handler. It's false
  // if the browser can't make sound at all.
  wake() -> Bool

  // `at` is on the clock of `now_ms`.
  play(tone: Tone, at: F64)

  // These fade out notes that are ringing. Those that are about to start never do.
  hush(shoots: [Int])
  hush_all()
}

pub fn now_ms() -> F64 { F64(Clock.monotonic_micros()) / 1000.0 }

// `due` is on the page's clock, and `start` and `until` are on the audio's. All are in seconds.
data Ringing { shoot: Int, fader: GainNode, due: F64, start: F64, until: F64 }

var audio: (AudioContext, Studio)? = none
var ringing: List<Ringing> = []

// How far the audio's clock is ahead of the page's, in seconds.
var lead = 0.0

pub data BrowserSpeaker {}

pub BrowserSpeaker is Speaker {
  fn wake(self) -> Bool { open_audio() }
  fn play(self, tone: Tone, at: F64) { start_note(tone, at) }
  fn hush(self, shoots: [Int]) { fade_out(note => shoots.has(note.shoot)) }
  fn hush_all(self) { fade_out(_ => true) }
}

fn open_audio() -> Bool {
  if not window.supports("AudioContext") { return false }
  if @audio is some((context, _)) {
    resume(context)
  } else {
    context = AudioContext()
    @audio = (context, Studio(context))
  }

  true
}

// A phone suspends the audio for a call, and doesn't always start it again.
action resume(context: AudioContext) {
  overlap if running

  await context.resume() catch e { Log.line("the sound couldn't be resumed: {e}") }
}

// Matches the clocks, lets go of the notes that are over, and returns the time on the audio's
// clock.
fn keep_time(context: AudioContext) -> F64 {
  now = context.current_time
  @lead = matched_lead(@lead, now - now_ms() / 1000.0, context.base_latency)
  @ringing.retain(note => note.until > now)

  // If the audio's clock has stood still, the notes that are waiting on it have missed their pulse.
  fade_out(note => note.start >= now and is_too_late(note.start, note.due, @lead))
  now
}

// The audio may stop and come back during a rest, when no note is handed over.
task watch_the_clock {
  run while not @ringing.is_empty()

  loop {
    await sleep(40ms)
    if @audio is some((context, _)) { _ = keep_time(context) }
  }
}

fn start_note(tone: Tone, at: F64) {
  some((context, studio)) = edit @audio else return
  now = keep_time(context)

  // An interrupted clock may not move for a long time. One at 0 is only starting.
  if context.state != :running and now > 0.0 { return }

  due = at / 1000.0
  start = start_time(due, @lead, now) else return
  fader = studio.play(tone, start)
  @ringing.push(Ringing {
    shoot: tone.shoot,
    fader,
    due,
    start,
    until: start + tone.timbre.seconds,
  })
}

fn fade_out(is_chosen: fn(Ringing) -> Bool) {
  for note in @ringing {
    if is_chosen(note) { silence(note) }
  }

  @ringing.retain(note => not is_chosen(note))
}

// A note that has begun has to fade, or it would click.
fn silence(note: Ringing) {
  now = note.fader.context.current_time
  if note.start < now {
    note.fader.gain.set_target_at_time(0, now, 0.02)
  } else {
    note.fader.gain.set_value_at_time(0, now)
  }
}
