import ../rules/pitch

fn peak(samples: [F32]) -> F64 { samples.map(sample => F64(sample).abs()).max() else 0.0 }

// How much of one frequency is in the first fifth of a second.
fn strength(samples: [F32], hertz: F64) -> F64 {
  var real = 0.0, imaginary = 0.0
  for at, sample in samples[..sample_rate / 5] {
    angle = tau * hertz * F64(at) / F64(sample_rate)
    real += F64(sample) * angle.cos()
    imaginary += F64(sample) * angle.sin()
  }

  (real * real + imaginary * imaginary).sqrt()
}

test "each sound can be heard, doesn't clip, and starts and ends without a click" {
  for samples in [bell(), hum(), tap()] {
    expect 0.4 < peak(samples) <= 1.0
    expect samples[0] == 0.0 and peak(samples[samples.size - 10..]) < 0.001
  }
}

test "a bell has next to nothing of any other pitch within an octave of its own" {
  samples = bell()
  own = strength(samples, pitch.hertz(5))
  for step in -2..=12 {
    if step != 5 { expect strength(samples, pitch.hertz(step)) < own / 30.0 }
  }
}

// The test above has only the intervals around A, which leave out the major third above, for one.
test "no bell has any other's pitch in it, except that the lowest has the highest" {
  samples = bell()
  own = strength(samples, bell_hertz)
  for rung in 0..pitch.bell_count {
    for other in 0..pitch.bell_count {
      level = strength(samples, bell_hertz * pitch.hertz(other) / pitch.hertz(rung))
      expect (level >= own / 30.0) == (other == rung or other == rung + 11)
    }
  }
}

test "a bell has faded enough by the next beat for a silence to be heard" {
  samples = bell()
  expect peak(samples[sample_rate / 2..]) < peak(samples) / 5.0
}
