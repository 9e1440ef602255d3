// Records one loop or a whole life, through the same studio that the page plays through.
import browser
import ./garden { Garden }
import ./life { first_year, movements }
import ./performance { cues }
import ./score { loop_ticks }
import ./studio { Studio }
import ./synth { sample_rate }
import ./wave_file

// Time for the last notes and their echo to die away.
const tail_seconds = 2.5

// A new studio's limiter starts out clamped down, and takes a moment to open.
const settling_frames = sample_rate / 2

const longest_life_seconds = 600.0

pub fn record(garden: Garden) -> File {
  sound = await render(garden, loop_seconds(garden) + tail_seconds)
  file_of("pear-tree-fugue-year-{garden.year}.wav", sound.left, sound.right)
}

// The echo at the end doesn't count.
pub fn is_too_long(garden: Garden) -> Bool {
  ticks = life.years(garden).sum(then => loop_ticks(then.tree, then.motif))
  garden.seconds(ticks) > longest_life_seconds
}

// The browser works on every note that's waiting, for as long as it waits. So each year is rendered
// by itself, until its sound has died, and is then laid over the end of the last.
pub fn record_life(garden: Garden) -> File {
  var left = List<F32>(), right = List<F32>()
  for movement in movements(garden, first_year(garden)) {
    then = movement.garden
    seconds = max(loop_seconds(then), ringing_seconds(then)) + tail_seconds
    sound = await render(then, seconds)
    start = (garden.seconds(movement.start) * F64(sample_rate)).round().to_int_clamped()
    mix(edit left, start, sound.left)
    mix(edit right, start, sound.right)
  }

  file_of("pear-tree-fugue-life-to-year-{garden.year}.wav", left, right)
}

fn loop_seconds(garden: Garden) -> F64 { garden.seconds(loop_ticks(garden.tree, garden.motif)) }

// A bell may ring on well past the end of its loop.
fn ringing_seconds(garden: Garden) -> F64 {
  cues(garden).map(cue => garden.seconds(cue.tick) + cue.tone.timbre.seconds).max() else 0.0
}

data Sound { left: List<F32>, right: List<F32> }

// One loop, from the moment that its pulse leaves the ground.
fn render(garden: Garden, seconds: F64) -> Sound {
  frames = settling_frames + (seconds * F64(sample_rate)).to_int_clamped()
  context = OfflineAudioContext(2, frames, sample_rate)
  pulse = F64(settling_frames) / F64(sample_rate)
  var studio = Studio(context)
  for cue in cues(garden) { _ = studio.play(cue.tone, pulse + garden.seconds(cue.tick)) }
  buffer = await context.start_rendering()
  Sound {
    left: buffer.get_channel_data(0).list()[settling_frames..],
    right: buffer.get_channel_data(1).list()[settling_frames..],
  }
}

fn mix(edit track: List<F32>, start: Int, sound: [F32]) {
  track.grow_by(max(start + sound.size - track.size, 0), 0.0)
  for i, sample in sound { track[start + i] += sample }
}

fn file_of(name: Str, left: [F32], right: [F32]) -> File {
  Files.from_bytes(name, "audio/wav", wave_file.encode(left, right, sample_rate))
}
