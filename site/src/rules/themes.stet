// Invents short themes, and says how tuneful they are. Nothing here has to be fair, since a Tune
// checks each phrase that it's offered.
import random { Rng }
import ./melody { Melody }
import ./pitch { Pitch, bell_count, semitones, steps_per_octave }

// Each rhythm opens with two notes to know it by, has a real rest inside, and ends with a breath.
const rhythms: List<Text> = [
  "xxx.xxx.", "xxx.xxx.", "xxxxx.x.", "xxxxx.x.", "xx.xxxx.", "xxxx.xx.", "xx.xx.x.",
]

// Melodies are easiest to remember when they mostly move by step.
const intervals = [-2, -1, -1, -1, 0, 1, 1, 1, 2]
const widest_range = 5
const tritone = 6

// The triad on B is left out, since it sounds unsettled.
const chord_roots = [0, 4, 3, 5, 1, 2]

// One random shape, at every height where it fits the choir and is easy to remember.
pub fn invent(edit rng: Rng) -> List<Melody> {
  var shape = List<Int?>(), height = 0
  for mark in rhythms[rng.below(rhythms.size)].bytes {
    if mark == '.' {
      shape.push(none)
    } else {
      shape.push(height)
      height += intervals[rng.below(intervals.size)]
    }
  }

  var melodies = List<Melody>()
  for opening in 0..bell_count {
    if placed(shape, opening) is some(melody) and is_memorable(melody) { melodies.push(melody) }
  }

  melodies
}

fn placed(shape: [Int?], opening: Int) -> Melody? {
  var notes = List<Pitch?>()
  for step in shape {
    notes.push(if step is some(height) { some(try Pitch.of(opening + height)) } else { none })
  }

  Melody { notes }
}

// The first two notes differ, so that the second already tells whether a phrase is upside down.
fn is_memorable(melody: Melody) -> Bool {
  pitches = melody.pitches()
  in_order = pitches.sorted()
  pitches[0] != pitches[1]
    and 2 <= in_order[in_order.size - 1] - in_order[0] <= widest_range
    and Set.of(pitches).size >= 3
}

pub fn is_in_chord(pitch: Int, root: Int) -> Bool {
  (pitch - root).floor_mod(steps_per_octave) is 0 | 2 | 4
}

fn strong_notes_in_chord(melody: Melody, root: Int) -> Int {
  [0, 2, 4, 6].count(beat => melody.notes[beat] is some(pitch) and is_in_chord(pitch, root))
}

// The roots of the chords that could go under a melody, with the one that suits it best first.
pub fn chords_for(melody: Melody) -> List<Int> {
  chord_roots.sorted_by(root => -strong_notes_in_chord(melody, root))
}

// A melody pleases when its strong beats spell a chord, and it doesn't outline a tritone.
pub fn charm(melody: Melody) -> Int {
  pitches = melody.pitches()
  var points = 2 * strong_notes_in_chord(melody, chords_for(melody)[0])
  for at in 2..pitches.size {
    if (semitones(pitches[at]) - semitones(pitches[at - 2])).abs() == tritone { points -= 3 }
    if pitches[at] == pitches[at - 1] { points -= 1 }
  }

  points
}
