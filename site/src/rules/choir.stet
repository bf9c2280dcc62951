// Every sound that the choir and its conductor make.
import ./melody { Melody, beats_per_phrase }
import ./pitch { Pitch, steps_per_octave }
import ./themes
import ./tune { Tune }

// This is in milliseconds.
pub type BeatLength = Int where 200 <= it <= 2000

// A hum is a step of the scale far below the bells, and a tap is the conductor's baton.
pub type Sound = bell(Pitch) | hum(step: Int) | tap(is_loud: Bool)

// How many beats come before and after a passage's phrases. A whole tune closes with a chord, and a
// run of a drill with silence.
pub table Kind | count_in: Size | closing: Size {
  excerpt      | 0              | 0
  whole        | 4              | 4
  run          | 4              | 2
}

// Some phrases of a tune, to be played in this order. A passage counts its beats from the first of
// them, so the beats of a count-in are negative.
pub data Passage { tune: Tune, beat_length: BeatLength, phrases: List<Size>, kind: Kind = :excerpt }
  where phrases.all(at => at < tune.phrases.size)

// A whole tune gets a count-in and a closing chord.
pub fn whole(tune: Tune, beat_length: BeatLength) -> Passage {
  // A press is judged by its time in the passage, so the passage's beats have to be the tune's.
  claim result.tune == tune and result.beat_length == beat_length
  claim every beat in 0..tune.beat_count() { result.tune_beat(beat) == beat }
  claim result.beat_count() == tune.beat_count()
  claim every beat: Int { result.note_on(beat) == tune.note_on(beat) }
  claim result.first_beat() < 0 and result.end_beat() > tune.beat_count()

  Passage {
    tune,
    beat_length,
    phrases: List.filled_by(tune.phrases.size, at => Size(at)),
    kind: :whole,
  }
}

// One phrase, after the one that it came from.
pub fn with_source(tune: Tune, beat_length: BeatLength, at: Size) -> Passage {
  phrases: List<Size> = if tune.phrases[at].link is some(link) { [link.source, at] } else { [at] }
  Passage { tune, beat_length, phrases }
}

pub fn Passage.beat_count(self) -> Int { @phrases.size * beats_per_phrase }

pub fn Passage.first_beat(self) -> Int { -Int(@kind.count_in) }

pub fn Passage.end_beat(self) -> Int { @beat_count() + @kind.closing }

pub fn Passage.first_beat_time(self) -> Int { @first_beat() * @beat_length }

// Every phrase has its last note on beat 7, and ends with a rest.
fn Passage.last_note_time(self) -> Int { (@beat_count() - 2) * @beat_length }

// The last phrase ends at this time, which is before any closing beats.
pub fn Passage.finish_time(self) -> Int { @beat_count() * @beat_length }

pub fn Passage.end_time(self) -> Int { @end_beat() * @beat_length }

// A stop finishes a whole tune once its last note is due. A run has to get to the end of its
// phrase.
pub fn Passage.is_finished_by_stop(self, time: Int) -> Bool {
  @kind == :whole and time >= @last_note_time()
}

// The beat of the tune that's played on this beat of the passage.
pub fn Passage.tune_beat(self, beat: Int) -> Int? {
  claim every order, at in @phrases {
    every place in 0..beats_per_phrase {
      if beat == order * beats_per_phrase + place { result == at * beats_per_phrase + place }
    }
  }

  claim if beat < 0 or beat >= @phrases.size * beats_per_phrase { result is none }

  if beat < 0 or beat >= @beat_count() { return none }
  @phrases[beat / beats_per_phrase] * beats_per_phrase + beat % beats_per_phrase
}

// This is none for a rest, and before and after the phrases.
pub fn Passage.note_on(self, beat: Int) -> Pitch? { @tune.note_on(try @tune_beat(beat)) }

pub fn Passage.is_owed(self, beat: Int) -> Bool {
  claim result == (@tune_beat(beat) is some(at) and @tune.is_owed(at))

  @note_on(beat) == @tune.bell
}

pub fn Passage.owed_beats(self) -> List<Int> {
  claim result == range_list(0, @beat_count()).filter(beat => @is_owed(beat))

  var beats = List<Int>()
  for beat in 0..@beat_count() {
    if @is_owed(beat) { beats.push(beat) }
  }

  beats
}

pub fn Passage.sounds_on(self, beat: Int) -> List<Sound> {
  // Nobody else ever rings your pitch, or hums it in any octave.
  claim not result.has(:bell(@tune.bell))
  claim every sound in result {
    if sound is :hum(step) { (step - @tune.bell).floor_mod(steps_per_octave) != 0 }
  }

  // The choir rings every other note of the melody, and no bell that isn't in it.
  claim if @tune_beat(beat) is some(at) {
    every pitch: Pitch {
      if pitch != @tune.bell { result.has(:bell(pitch)) == (@tune.note_on(at) == pitch) }
    }
  }

  // A missing note doesn't give itself away, since it sounds exactly like a real rest.
  claim if @tune_beat(beat) is some(at) and (@tune.is_owed(at) or @tune.note_on(at) is none) {
    result == [Sound.tap(is_loud: false)]
  }

  // A run ends in silence.
  claim if @kind == :run and beat >= @beat_count() { result.is_empty() }

  if beat < 0 { return [:tap(is_loud: true)] }
  if @kind == :whole and beat == @beat_count() { return closing_chord(@tune) }
  position = @tune_beat(beat) else return []
  var sounds: List<Sound> = [:tap(is_loud: false)]
  if @tune.note_on(position) is some(note) and note != @tune.bell { sounds.push(:bell(note)) }
  if position % beats_per_phrase == 0 {
    melody = @tune.phrases[position / beats_per_phrase].melody
    sounds.push(hum(chord_root(melody, @tune.bell)))
  }

  sounds
}

pub fn Passage.bells_on(self, beat: Int) -> List<Pitch> {
  @sounds_on(beat).filter_map(sound => if sound is :bell(pitch) { pitch } else { none })
}

fn chord_root(melody: Melody, bell: Pitch) -> Int {
  themes.chords_for(melody).first_where(root => (root - bell).floor_mod(steps_per_octave) != 0)
    else panic("only one chord has the bell as its root")
}

fn hum(root: Int) -> Sound { :hum(root - 2 * steps_per_octave) }

fn closing_chord(tune: Tune) -> List<Sound> {
  last = tune.phrases.last() else return []
  root = chord_root(last.melody, tune.bell)
  var sounds: List<Sound> = [hum(root)]
  for rise in [0, 2, 4, steps_per_octave] {
    if Pitch.of(root + rise) is some(pitch) and pitch != tune.bell { sounds.push(:bell(pitch)) }
  }

  sounds
}
