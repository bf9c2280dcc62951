// A tune that's fair to the player. It grows only by `add`, which refuses an unfair phrase.
import ./melody { Beat, Melody, Pattern, beats_per_phrase }
import ./pitch { Pitch }

// The player gets this many beats to recognize a phrase before any note can be theirs.
pub const lead_in = 2

// `source` is the position in the tune of the phrase that this one is made from.
pub data Link { source: Size, pattern: Pattern }

// A phrase with no link is a new theme.
pub data Phrase { melody: Melody, link: Link? = none }

// `bell` is the missing pitch. The player owes every note of that pitch.
pub type Tune { pub readonly bell: Pitch, pub readonly phrases: List<Phrase> }
  claim every at, phrase in @phrases { is_fair(phrase, @phrases[..at], @bell) }

spec fn is_fair(phrase: Phrase, earlier: [Phrase], bell: Pitch) -> Bool {
  link_is_true(phrase, earlier)
    and has_whole_source(phrase, earlier, bell)
    and owes_only_what_was_taught(phrase, earlier, bell)
    and needs_no_guess(phrase.melody, earlier, bell)
}

fn link_is_true(phrase: Phrase, earlier: [Phrase]) -> Bool {
  link = phrase.link else return true
  link.source < earlier.size and phrase.melody.follows(earlier[link.source].melody, link.pattern)
}

// A drill leads up to any phrase with just its source, so a source can't owe notes of its own.
fn has_whole_source(phrase: Phrase, earlier: [Phrase], bell: Pitch) -> Bool {
  link = phrase.link else return true
  link.source < earlier.size and not earlier[link.source].melody.has(bell)
}

// Every note that's owed follows from a phrase heard in full, by a pattern already demonstrated.
spec fn owes_only_what_was_taught(phrase: Phrase, earlier: [Phrase], bell: Pitch) -> Bool {
  if phrase.melody.has(bell) {
    phrase.link is some(link)
      and link.source < earlier.size
      and not earlier[link.source].melody.has(bell)
      and is_demonstrated(link.pattern, earlier, bell)
  }
}

// The player isn't always told where a phrase comes from. So after the lead-in, any heard phrase
// and known pattern that fit the beats so far have to be right about whether the next is theirs.
spec fn needs_no_guess(melody: Melody, earlier: [Phrase], bell: Pitch) -> Bool {
  (every beat in 0..lead_in { melody.notes[beat] != bell }) and every source in earlier {
    every pattern: Pattern {
      if not source.melody.has(bell) and is_demonstrated(pattern, earlier, bell) {
        never_misleads(source.melody, pattern, melody, bell)
      }
    }
  }
}

spec fn never_misleads(source: Melody, pattern: Pattern, melody: Melody, bell: Pitch) -> Bool {
  every beat in lead_in..beats_per_phrase {
    if melody.begins_like(source, pattern, beat) {
      (source.moved(pattern, beat) == Int(bell)) == (melody.notes[beat] == bell)
    }
  }
}

spec fn is_demonstrated(pattern: Pattern, phrases: [Phrase], bell: Pitch) -> Bool {
  any phrase in phrases { demonstrates(phrase, pattern, phrases, bell) }
}

// A demonstration is a phrase and its source, both heard in full, that no other pattern explains.
fn demonstrates(phrase: Phrase, pattern: Pattern, phrases: [Phrase], bell: Pitch) -> Bool {
  claim result
    == (phrase.link is some(origin)
      and origin.source < phrases.size
      and is_heard_in_full(phrase, bell)
      and is_heard_in_full(phrases[origin.source], bell)
      and every other: Pattern {
        phrase.melody.follows(phrases[origin.source].melody, other) == (other == pattern)
      })

  link = phrase.link else return false
  source = phrases.get(link.source) else return false
  not phrase.melody.has(bell)
    and not source.melody.has(bell)
    and Pattern.all.all(other => phrase.melody.follows(source.melody, other) == (other == pattern))
}

pub fn Tune.new(bell: Pitch) -> Tune { Tune { bell, phrases: [] } }

// Returns false, and leaves the tune as it was, if the phrase would be unfair.
pub fn Tune.add(edit self, phrase: Phrase) -> Bool {
  claim result == is_fair(phrase, old @phrases, @bell)
  claim @phrases == if result { old @phrases + [phrase] } else { old @phrases }
  claim @bell == old @bell

  if not link_is_true(phrase, @phrases) { return false }
  if not has_whole_source(phrase, @phrases, @bell) { return false }
  if phrase.melody.has(@bell) and not @has_taught(phrase.link) { return false }
  if @leaves_doubt(phrase.melody) { return false }
  @phrases.push(phrase)
  true
}

// The position of the first phrase that demonstrates this pattern.
pub fn Tune.demonstration(self, pattern: Pattern) -> Int? {
  claim (result is not none) == is_demonstrated(pattern, @phrases, @bell)

  @phrases.find_where(phrase => demonstrates(phrase, pattern, @phrases, @bell))
}

fn Tune.has_taught(self, origin: Link?) -> Bool {
  link = origin else return false
  @demonstration(link.pattern) is not none
}

fn Tune.leaves_doubt(self, melody: Melody) -> Bool {
  claim result == not needs_no_guess(melody, @phrases, @bell)

  if melody.notes[..lead_in].has(some(@bell)) { return true }
  Pattern.all.any(pattern => {
    @phrases.any(
      source => not source.melody.has(@bell) and misleads(source.melody, pattern, melody, @bell)
    ) and @demonstration(pattern) is not none
  })
}

fn misleads(source: Melody, pattern: Pattern, melody: Melody, bell: Pitch) -> Bool {
  claim result == not never_misleads(source, pattern, melody, bell)

  for beat in lead_in..beats_per_phrase {
    expects_bell = source.moved(pattern, beat) == Int(bell)
    is_bell = melody.notes[beat] == bell
    if expects_bell != is_bell and melody.begins_like(source, pattern, beat) { return true }
  }

  false
}

// From here on, beats are counted from the start of the tune.
pub fn Tune.beat_count(self) -> Int { @phrases.size * beats_per_phrase }

// This is none for a rest, and before and after the tune.
pub fn Tune.note_on(self, beat: Int) -> Pitch? {
  claim every at, phrase in @phrases {
    every place, note in phrase.melody.notes {
      if beat == at * beats_per_phrase + place { result == note }
    }
  }

  claim if beat < 0 or beat >= @phrases.size * beats_per_phrase { result is none }

  if beat < 0 or beat >= @beat_count() { return none }
  @phrases[beat / beats_per_phrase].melody.notes[beat % beats_per_phrase]
}

pub fn Tune.is_owed(self, beat: Int) -> Bool {
  claim result == (@note_on(beat) is some(pitch) and pitch == @bell)

  @note_on(beat) == @bell
}

pub spec fn is_heard_in_full(phrase: Phrase, bell: Pitch) -> Bool {
  every note in phrase.melody.notes { note != bell }
}

// The rule again, from the player's side, and without the helpers that `add` uses.
pub proof fn owed_note_follows(tune: Tune, beat: Int) {
  require tune.is_owed(beat)

  spec at = beat / beats_per_phrase

  // The note follows from an earlier phrase, which was heard in full.
  claim tune.phrases[at].link is some(link)
    and link.source < at
    and is_heard_in_full(tune.phrases[link.source], tune.bell)
    and tune.phrases[link.source].melody.moved(link.pattern, beat % beats_per_phrase)
      == Int(tune.bell)

  // The same pattern has already led from one phrase that was heard in full to another, and no
  // other pattern would have.
  claim any shown in tune.phrases[..at] {
    tune.phrases[at].link is some(link)
      and shown.link is some(lesson)
      and lesson.source < at
      and is_heard_in_full(shown, tune.bell)
      and is_heard_in_full(tune.phrases[lesson.source], tune.bell)
      and every pattern: Pattern {
        shown.melody.follows(tune.phrases[lesson.source].melody, pattern)
          == (pattern == link.pattern)
      }
  }
}

// Each link in the score is true, whether or not its phrase owes a note.
pub proof fn links_are_true(tune: Tune) {
  claim every at, phrase in tune.phrases {
    if phrase.link is some(link) {
      link.source < at and phrase.melody.follows(tune.phrases[link.source].melody, link.pattern)
    }
  }
}

// No phrase is made from one that the player has heard only with gaps.
pub proof fn sources_are_heard_in_full(tune: Tune) {
  claim every at, phrase in tune.phrases {
    if phrase.link is some(link) {
      link.source < at and is_heard_in_full(tune.phrases[link.source], tune.bell)
    }
  }
}

// What the choir makes of a step. The player's own note is as silent as a rest.
spec fn by_ear(step: Int?, bell: Pitch) -> Int? {
  if step == Int(bell) { none } else { step }
}

// The player needn't guess, though they can't hear which silences so far were their own. They take
// the phrase at `at` to be what a pattern that they've been shown makes of a phrase that they've
// heard in full. The 2 here is the README's, so that a change to `lead_in` can't move it.
pub proof fn guess_by_ear_is_right(tune: Tune, at: Size, guess: Link, beat: Beat) {
  require guess.source < at < tune.phrases.size
  require is_heard_in_full(tune.phrases[guess.source], tune.bell)
  require is_demonstrated(guess.pattern, tune.phrases[..at], tune.bell)

  spec playing = tune.phrases[at].melody
  spec source = tune.phrases[guess.source].melody
  spec opens_without_bell = every early in 0..2 {
    source.moved(guess.pattern, early) != Int(tune.bell)
  }

  spec sounds_alike = every past in 0..beat {
    by_ear(source.moved(guess.pattern, past), tune.bell) == by_ear(playing.step(past), tune.bell)
  }

  claim if beat < 2 { not tune.is_owed(at * beats_per_phrase + beat) }
  claim if opens_without_bell and sounds_alike {
    tune.is_owed(at * beats_per_phrase + beat)
        == (source.moved(guess.pattern, beat) == Int(tune.bell))
      and playing.begins_like(source, guess.pattern, beat)
  }

  if beat > 0 { guess_by_ear_is_right(tune, at, guess, beat - 1) }
}
