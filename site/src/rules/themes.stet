// Invents short themes, and says how tuneful they are. Nothing here has to be fair, since a Tune
// checks each phrase that it's offered.
import random { Rng }
import ./melody { Melody }
import ./pitch { Pitch, bell_count, semitones, steps_per_octave }

// Each rhythm opens with two notes to know it by, has a real rest inside, and ends with a breath.
const rhythms: List<Text> = [
  "xxx.xxx.", "xxx.xxx.", "xxxxx.x.", "xxxxx.x.", "xx.xxxx.", "xxxx.xx.", "xx.xx.x.",
]

// Melodies are easiest to remember when they mostly move by step.
const intervals = [-2, -1, -1, -1, 0, 1, 1, 1, 2]
const widest_range = 5
const tritone = 6

// The triad on B is left out, since it sounds unsettled.
const chord_roots = [0, 4, 3, 5, 1, 2]

// One random shape, at every height where it fits the choir and is easy to remember.
pub fn invent(edit rng: Rng) -> List<Melody> {
  var shape = List<Int?>(), height = 0
  for mark in rhythms[rng.below(rhythms.size)].bytes {
    if mark == '.' {
      shape.push(none)
    } else {
      shape.push(height)
      height += intervals[rng.below(intervals.size)]
    }
  }

  heights = shape.filter_map(step => step)
  (lowest, highest) = (heights.min() else 0, heights.max() else 0)

  // The first two notes differ, so that the second already tells whether a phrase is upside down.
  if heights[0] == heights[1] or not (2 <= highest - lowest <= widest_range) { return [] }
  List.filled_by(bell_count - (highest - lowest), rise => placed(shape, rise - lowest))
}

fn placed(shape: [Int?], opening: Int) -> Melody {
  Melody { notes: shape.map(step => step.map(height => Pitch(opening + height))) }
}

pub fn is_in_chord(pitch: Int, root: Int) -> Bool {
  (pitch - root).floor_mod(steps_per_octave) is 0 | 2 | 4
}

fn strong_notes_in_chord(melody: Melody, root: Int) -> Int {
  [0, 2, 4, 6].count(beat => melody.notes[beat] is some(pitch) and is_in_chord(pitch, root))
}

// The roots of the chords that could go under a melody, with the one that suits it best first.
pub fn chords_for(melody: Melody) -> List<Int> {
  chord_roots.sorted_by(root => -strong_notes_in_chord(melody, root))
}

// A melody pleases when it visits several notes, its strong beats spell a chord, and it doesn't
// outline a tritone.
pub fn charm(melody: Melody) -> Int {
  pitches = melody.pitches()
  var points = 2 * Set.of(pitches).size + 2 * strong_notes_in_chord(melody, chords_for(melody)[0])
  for at in 2..pitches.size {
    if (semitones(pitches[at]) - semitones(pitches[at - 2])).abs() == tritone { points -= 3 }
    if pitches[at] == pitches[at - 1] { points -= 1 }
  }

  points
}
