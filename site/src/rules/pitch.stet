// The choir has a bell for each white key from middle C up to the second G above it.

pub const bell_count = 12
pub const steps_per_octave = 7

// A pitch counts steps of the scale up from the lowest bell.
pub type Pitch = Int where 0 <= it < bell_count

const letters: List<Text> = ["C", "D", "E", "F", "G", "A", "B"]
const semitones_above_c = [0, 2, 4, 5, 7, 9, 11]

// A handbell sounds an octave higher than it's written, so this is the C above middle C.
const lowest_bell_hertz = 523.2511

// No two bells share a name, or a label.
claim every a: Pitch {
  every b: Pitch { a == b or (name(a) != name(b) and label(a) != label(b)) }
}

// C to G each have a low bell and a high one, but there's only one A and one B.
table Register | prefix: Str | mark: Str {
  low          | "low "      | "↓"
  only         | ""          | ""
  high         | "high "     | "↑"
}

fn register(bell: Pitch) -> Register {
  if bell >= steps_per_octave { return :high }
  if bell + steps_per_octave < bell_count { :low } else { :only }
}

fn letter(bell: Pitch) -> Text { letters[bell % steps_per_octave] }

pub fn name(bell: Pitch) -> Text { "{register(bell).prefix}{letter(bell)}" }

// This is short enough to go under a ringer.
pub fn label(bell: Pitch) -> Text { "{letter(bell)}{register(bell).mark}" }

// These take any step of the scale, since the choir also hums below its bells.
pub fn semitones(step: Int) -> Int {
  12 * step.floor_div(steps_per_octave) + semitones_above_c[step.floor_mod(steps_per_octave)]
}

pub fn hertz(step: Int) -> F64 { lowest_bell_hertz * (2.0).pow(F64(semitones(step)) / 12.0) }

expect List.filled_by(bell_count, bell => name(Pitch(bell))).join(", ")
  == "low C, low D, low E, low F, low G, A, B, high C, high D, high E, high F, high G"

expect [hertz(5), hertz(-2), hertz(11)].map(it => it.round()) == [880.0, 440.0, 1568.0]
