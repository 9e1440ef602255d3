// The Web Audio nodes that carry the synthesized notes to the ear.
import browser
import ./performance { Tone }
import ./synth { Timbre }

pub type Studio {
  context: BaseAudioContext,
  input: AudioNode,
  // The samples of each timbre, at each pitch that has been played, in hundredths of a hertz.
  takes: Map<(Timbre, Int), AudioBuffer> = Map(),
}

// The notes go through an echo, and then a limiter that stops a crowded tree from clipping.
pub fn Studio.new(context: BaseAudioContext) -> Studio {
  input = GainNode(context, gain: 0.42)
  limiter = DynamicsCompressorNode(context, threshold: -9, knee: 6, ratio: 16, attack: 0.002)
  echo = ConvolverNode(context, buffer: echo_buffer(context.sample_rate))
  input.connect(limiter)
  input.connect(echo).connect(GainNode(context, gain: 0.5)).connect(limiter)
  limiter.connect(context.destination)
  Studio { context, input }
}

// Plays a tone at a time on the context's clock, and returns the fader that can silence it.
pub fn Studio.play(edit self, tone: Tone, at: F64) -> GainNode {
  // Shoots in unison are a little out of tune with each other, so that they sound like several.
  source = AudioBufferSourceNode(@context, buffer: @take_of(tone), detune: tone.pan * 6.0)
  fader = GainNode(@context, gain: tone.loudness)
  source.connect(fader).connect(StereoPannerNode(@context, pan: tone.pan)).connect(@input)
  source.start(at)
  fader
}

fn Studio.take_of(edit self, tone: Tone) -> AudioBuffer {
  name = (tone.timbre, (tone.hertz * 100.0).to_int_clamped())
  if @takes.get(name) is some(buffer) { return buffer }
  samples = synth.samples(tone.timbre, tone.hertz)
  buffer = AudioBuffer(length: samples.size, sample_rate: synth.sample_rate)
  buffer.copy_to_channel(samples, 0)
  @takes[name] = buffer
  buffer
}

fn echo_buffer(rate: F64) -> AudioBuffer {
  (left, right) = (synth.echo(1, rate), synth.echo(2, rate))
  buffer = AudioBuffer(length: left.size, number_of_channels: 2, sample_rate: rate)
  buffer.copy_to_channel(left, 0)
  buffer.copy_to_channel(right, 1)
  buffer
}
