// Makes the samples of one note, by adding up sine waves that die away at their own rates.
import math { tau }
import random

pub const sample_rate = 32_000

pub table Timbre | attack: F64 | seconds: F64 {
  harp           | 0.003       | 1.3
  marimba        | 0.004       | 1.2
  reed           | 0.07        | 1.2
  bell           | 0.002       | 2.6
}

// Each partial is a multiple of the note's pitch, a gain, and the seconds it takes to fall to 1/e.
table partials(timbre: Timbre) -> [(F64, F64, F64)] {
  :harp    => [(1.0, 0.5, 0.42), (2.0, 0.26, 0.26), (3.0, 0.13, 0.15), (4.0, 0.06, 0.1), (6.0, 0.03, 0.05)]
  :marimba => [(1.0, 0.66, 0.34), (2.0, 0.1, 0.2), (4.0, 0.18, 0.08), (9.9, 0.04, 0.02)]
  :reed    => [(1.0, 0.36, 0.6), (1.004, 0.16, 0.6), (2.0, 0.11, 0.5), (3.0, 0.15, 0.4), (5.0, 0.04, 0.3)]
  :bell    => [(1.0, 0.36, 0.9), (2.0, 0.14, 0.6), (3.01, 0.07, 0.35), (5.43, 0.04, 0.12)]
}

pub fn samples(timbre: Timbre, hertz: F64) -> List<F32> {
  var wave = List.filled((timbre.seconds * F64(sample_rate)).to_int_clamped(), 0.0)
  for (ratio, gain, decay) in partials(timbre) {
    // A partial above half the sample rate would be heard as a false, lower pitch.
    if hertz * ratio < F64(sample_rate) / 2.0 { add_partial(edit wave, hertz * ratio, gain, decay) }
  }

  List.filled_by(wave.size, i => F32(wave[i] * envelope(timbre, F64(i) / F64(sample_rate))))
}

// Turning a point round a shrinking circle is much cheaper than a sine for each sample.
fn add_partial(edit wave: [F64], hertz: F64, gain: F64, decay: F64) {
  angle = tau * hertz / F64(sample_rate)
  shrink = (-1.0 / (decay * F64(sample_rate))).exp()
  (cosine, sine) = (angle.cos() * shrink, angle.sin() * shrink)
  var x = gain, y = 0.0
  for i in 0..wave.size {
    wave[i] += y
    turned_x = x * cosine - y * sine
    y = x * sine + y * cosine
    x = turned_x
  }
}

// A note starts and ends at silence, since a jump would click.
fn envelope(timbre: Timbre, time: F64) -> F64 {
  min(time / timbre.attack, 1.0) * min((timbre.seconds - time) / 0.5, 1.0)
}

// How a walled garden answers a clap: noise that gets duller as it fades.
pub fn echo(seed: u64, rate: F64) -> List<F32> {
  var noise = random.new(seed), smoothed = 0.0, wave = List<F32>()
  for i in 0..(2.4 * rate).to_int_clamped() {
    time = F64(i) / rate
    smoothed += (noise.float() * 2.0 - 1.0 - smoothed) * 0.5 / (1.0 + 3.0 * time)
    wave.push(F32(smoothed * (-2.6 * time).exp() * min(time / 0.02, 1.0)))
  }

  wave
}
