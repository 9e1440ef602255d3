// How much of a pitch there is in some samples.
fn strength(wave: [F32], hertz: F64) -> F64 {
  var x = 0.0, y = 0.0
  for i, sample in wave[..8000] {
    angle = tau * hertz * F64(i) / F64(sample_rate)
    x += F64(sample) * angle.cos()
    y += F64(sample) * angle.sin()
  }

  x.hypot(y)
}

test "a note is strongest at its own pitch" {
  wave = samples(each(Timbre.all), 440.0)
  for other in [220.0, 415.3, 466.2, 880.0, 1320.0] {
    expect strength(wave, 440.0) > 2.0 * strength(wave, other)
  }
}

test "a note starts and ends in silence, and doesn't clip" {
  wave = samples(each(Timbre.all), each(146.8, 3520.0))
  expect wave[0] == 0.0 and wave[wave.size - 1].abs() < 0.001
  expect wave.all(sample => sample.abs() < 1.0) and wave.any(sample => sample > 0.3)
}
