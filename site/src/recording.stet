// Records one loop, through the same studio that the page plays through.
import browser
import ./garden { Garden }
import ./performance { cues }
import ./score { loop_ticks }
import ./studio { Studio }
import ./synth { sample_rate }
import ./wave_file

// Time for the last notes and their echo to die away.
const tail_seconds = 2.5

pub fn record(garden: Garden) -> File {
  seconds = garden.seconds(loop_ticks(garden.tree, garden.motif)) + tail_seconds
  context = OfflineAudioContext(2, (seconds * F64(sample_rate)).to_int_clamped(), sample_rate)
  var studio = Studio(context)
  for cue in cues(garden) { _ = studio.play(cue.tone, garden.seconds(cue.tick)) }
  sound = await context.start_rendering()
  bytes = wave_file.encode(
    sound.get_channel_data(0).list(),
    sound.get_channel_data(1).list(),
    sample_rate,
  )
  Files.from_bytes("pear-tree-fugue-year-{garden.year}.wav", "audio/wav", bytes)
}
