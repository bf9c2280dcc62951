// The notes of one phrase, and the patterns that make one phrase out of another.
import ./pitch { Pitch }

pub const beats_per_phrase = 8

pub type Beat = Int where 0 <= it < beats_per_phrase

// Each beat has a pitch, or none for a rest. A melody never opens with a rest.
pub data Melody { notes: List<Pitch?> }
  where notes.size == beats_per_phrase and notes[0] is not none

pub type Pattern = repeat | climb | leap | flip

pub fn Melody.opening(self) -> Pitch { @notes[0] else panic("a melody opens with a note") }

pub fn Melody.has(self, pitch: Pitch) -> Bool { @notes.has(some(pitch)) }

pub fn Melody.pitches(self) -> List<Pitch> { @notes.filter_map(note => note) }

// Where the pattern sends the note on this beat. That may be a step that no bell has.
pub fn Melody.moved(self, pattern: Pattern, beat: Beat) -> Int? {
  // No pattern changes the rhythm.
  claim (result is none) == (@notes[beat] is none)

  // Upside down, a note is as far below the first note as it was above it.
  claim if result is some(step) and @notes[beat] is some(note) and @notes[0] is some(first) {
    match pattern {
      :repeat => step == note
      :climb => step - note == 1
      :leap => step - note == 2
      :flip => first - step == note - first
    }
  }

  pitch: Int = try @notes[beat]
  match pattern {
    :repeat => pitch
    :climb => pitch + 1
    :leap => pitch + 2
    :flip => 2 * @opening() - pitch
  }
}

// Whether the first `beats` beats of this melody are what the pattern makes of `source`.
pub fn Melody.begins_like(self, source: Melody, pattern: Pattern, beats: Int) -> Bool {
  require 0 <= beats <= beats_per_phrase
  claim result == every beat in 0..beats { @step(beat) == source.moved(pattern, beat) }

  for beat in 0..beats {
    if @step(beat) != source.moved(pattern, beat) { return false }
  }

  true
}

// The note on this beat as a plain step, to compare with what `moved` gives.
pub fn Melody.step(self, beat: Beat) -> Int? {
  claim if @notes[beat] is some(note) { result == Int(note) } else { result is none }

  Int(try @notes[beat])
}

pub fn Melody.follows(self, source: Melody, pattern: Pattern) -> Bool {
  claim result == every beat: Beat { @step(beat) == source.moved(pattern, beat) }

  @begins_like(source, pattern, beats_per_phrase)
}

// Returns none if the new melody would run off either end of the choir.
pub fn Melody.varied(self, pattern: Pattern) -> Melody? {
  var notes = List<Pitch?>()
  for beat in 0..beats_per_phrase {
    if @moved(pattern, beat) is some(step) {
      notes.push(some(try Pitch.of(step)))
    } else {
      notes.push(none)
    }
  }

  Melody { notes }
}
