// Synthesizes each sound once, sample by sample. The speaker changes its pitch by playing it
// faster.
import math { tau }
import random

pub const sample_rate = 48_000

// These are the pitches at which the bell and the hum are made.
pub const bell_hertz = 880.0
pub const hum_hertz = 165.0

// One of the sine waves in a sound. It falls to about a third of its level every `decay` seconds.
data Partial { ratio: F64, level: F64, decay: F64 }

// An English handbell is tuned so that its main overtone is a twelfth up. It has no octave, so a
// low bell can't be taken for the missing one above it. The second row beats slowly against the
// first.
const bell_partials = [
  Partial { ratio: 1.0, level: 0.44, decay: 0.34 },
  Partial { ratio: 1.003, level: 0.09, decay: 0.5 },
  Partial { ratio: 3.0, level: 0.2, decay: 0.22 },
  Partial { ratio: 5.42, level: 0.07, decay: 0.08 },
  Partial { ratio: 8.21, level: 0.04, decay: 0.03 },
]

const hum_partials = [
  Partial { ratio: 1.0, level: 0.55, decay: 4.0 },
  Partial { ratio: 2.0, level: 0.25, decay: 3.0 },
  Partial { ratio: 2.008, level: 0.12, decay: 3.0 },
]

const tap_partials = [
  Partial { ratio: 1.0, level: 0.5, decay: 0.009 },
  Partial { ratio: 1.71, level: 0.3, decay: 0.006 },
  Partial { ratio: 2.93, level: 0.2, decay: 0.004 },
]

pub fn bell() -> List<F32> {
  tone(bell_partials, bell_hertz, seconds: 1.8, attack: 0.002, release: 0.6)
}

pub fn hum() -> List<F32> {
  tone(hum_partials, hum_hertz, seconds: 3.8, attack: 0.25, release: 1.4)
}

pub fn tap() -> List<F32> {
  tone(tap_partials, 640.0, seconds: 0.06, attack: 0.0005, release: 0.02)
}

// `attack` and `release` are the seconds that it takes to fade in and out.
fn tone(partials: [Partial], hertz: F64, seconds: F64, attack: F64, release: F64) -> List<F32> {
  List.filled_by(sample_count(seconds, sample_rate), at => {
    time = F64(at) / F64(sample_rate)
    var wave = 0.0
    for partial in partials {
      wave += partial.level * (-time / partial.decay).exp()
        * (tau * hertz * partial.ratio * time).sin()
    }

    F32(wave * min(1.0, min(time / attack, (seconds - time) / release)))
  })
}

// The echo of a small stone chapel, as noise that dies away. Each ear gets its own seed.
pub fn echo(rate: F64, seed: Int) -> List<F32> {
  var rng = random.new(seed)
  List.filled_by(
    sample_count(1.2, rate),
    at => F32((2.0 * rng.float() - 1.0) * (-5.0 * F64(at) / rate).exp()),
  )
}

fn sample_count(seconds: F64, rate: F64) -> Int {
  (seconds * rate).round().to_int() else panic("a sound is only seconds long")
}
