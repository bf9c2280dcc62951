import ./attempt { Attempt }

// What reaches the player's ears, where an owed note is as silent as a rest.
fn as_heard(tune: Tune) -> List<List<Int?>> {
  tune.phrases.map(phrase => phrase.melody.notes.map(note => if note == tune.bell {
    none
  } else {
    some(Int(try note))
  }))
}

// The four patterns, written out again without the code that the composer uses.
fn variations(notes: [Int?]) -> List<List<Int?>> {
  first = notes[0] else panic("a phrase opens with a note")
  [0, 1, 2].map(rise => notes.map(note => note.map(it => it + rise)))
    + [notes.map(note => note.map(it => first - (it - first)))]
}

// A perfect listener, who has no score and hears no calls. They remember each phrase that didn't
// need them, learn the patterns between those, and ring when any that fits so far leads to the
// bell.
fn listen(heard: [List<Int?>], bell: Int) -> List<Int> {
  var whole = List<List<Int?>>(), known = Set<Int>(), presses = List<Int>()
  for at, phrase in heard {
    var notes = phrase
    for beat in 2..8 {
      if leads_to(bell, notes[..beat], whole, known) {
        presses.push(8 * at + beat)
        notes[beat] = bell
      }
    }

    if notes.has(some(bell)) { continue }
    for earlier in whole {
      if variations(earlier).find(notes) is some(pattern) { known.add(pattern) }
    }

    whole.push(notes)
  }

  presses
}

fn leads_to(bell: Int, so_far: [Int?], whole: [List<Int?>], known: Set<Int>) -> Bool {
  for earlier in whole {
    for pattern, guess in variations(earlier) {
      if known.has(pattern) and guess[..so_far.size] == so_far and guess[so_far.size] == bell {
        return true
      }
    }
  }

  false
}

test "a listener finds exactly the owed notes, by ear alone" (level: Level, seed: u32) {
  tune = compose(level, seed)
  expect listen(as_heard(tune), tune.bell) == tune.owed_beats()
}

test "every tune needs the player a few times, and takes about a minute at most" (
  level: Level,
  seed: u32,
) {
  tune = compose(level, seed)
  expect tune.owed_beats().size >= 3
  expect tune.beat_count() * level.beat_length <= 60_000
}

test "ringing in every silence earns no star" (level: Level, seed: u32) {
  tune = compose(level, seed)
  var attempt = Attempt(tune, level.beat_length)
  for beat in 0..tune.beat_count() {
    if tune.note_on(beat) is none or tune.is_owed(beat) { attempt.press(beat * level.beat_length) }
  }

  expect attempt.tally().stars() == 0
}

test "a seed always gives the same tune, and the next seed another" (level: Level, seed: u32) {
  expect compose(level, seed) == compose(level, seed)
  expect compose(level, seed) != compose(level, Int(seed) + 1)
}

expect title(0) == "The Miller’s Round" and title(14) == "The Verger’s Delight"
