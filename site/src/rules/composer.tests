import codec
import sha256
import ./attempt { Attempt, Timing }
import ./choir
import ./helpers { owed_beats }

// What reaches the player's ears, where an owed note is as silent as a rest.
fn as_heard(tune: Tune) -> List<List<Int?>> {
  tune.phrases.map(phrase => phrase.melody.notes.map(note => if note == tune.bell {
    none
  } else {
    some(Int(try note))
  }))
}

// The four patterns, written out again without the code that the composer uses.
fn variations(notes: [Int?]) -> List<List<Int?>> {
  first = notes[0] else panic("a phrase opens with a note")
  [0, 1, 2].map(rise => notes.map(note => note.map(it => it + rise)))
    + [notes.map(note => note.map(it => first - (it - first)))]
}

// A perfect listener, who has no score and hears no calls. They remember each phrase that didn't
// need them, learn the patterns between those, and ring when any that fits so far leads to the
// bell.
fn listen(heard: [List<Int?>], bell: Int) -> List<Int> {
  var whole = List<List<Int?>>(), known = Set<Int>(), presses = List<Int>()
  for at, phrase in heard {
    var notes = phrase
    for beat in 2..8 {
      if leads_to(bell, notes[..beat], whole, known) {
        presses.push(8 * at + beat)
        notes[beat] = bell
      }
    }

    if notes.has(some(bell)) { continue }
    for earlier in whole {
      if variations(earlier).find(notes) is some(pattern) { known.add(pattern) }
    }

    whole.push(notes)
  }

  presses
}

fn leads_to(bell: Int, so_far: [Int?], whole: [List<Int?>], known: Set<Int>) -> Bool {
  for earlier in whole {
    for pattern, guess in variations(earlier) {
      if known.has(pattern) and guess[..so_far.size] == so_far and guess[so_far.size] == bell {
        return true
      }
    }
  }

  false
}

test "a listener finds exactly the owed notes, by ear alone" (level: Level, seed: u32) {
  tune = compose(level, seed)
  expect listen(as_heard(tune), tune.bell) == owed_beats(tune)
}

test "every tune needs the player a few times, and takes about a minute at most" (
  level: Level,
  seed: u32,
) {
  tune = compose(level, seed)
  expect owed_beats(tune).size >= 3
  expect tune.beat_count() * level.beat_length <= 60_000
}

test "a tune owes notes only by the patterns that its level names" (level: Level, seed: u32) {
  tune = compose(level, seed)
  for beat in owed_beats(tune) {
    expect tune.phrases[beat / 8].link is some(link)
      and levels.owing_patterns(level).has(link.pattern)
  }
}

test "ringing in every silence earns no star" (level: Level, seed: u32, timing: Timing) {
  tune = compose(level, seed)
  var attempt = Attempt(choir.whole(tune, level.beat_length), timing)
  for beat in 0..tune.beat_count() {
    if tune.note_on(beat) is none or tune.is_owed(beat) { attempt.press(beat * level.beat_length) }
  }

  expect attempt.tally().stars() == 0
}

test "a seed always gives the same tune, and the next seed another" (level: Level, seed: u32) {
  expect compose(level, seed) == compose(level, seed)
  expect compose(level, seed) != compose(level, Int(seed) + 1)
}

expect title(0) == "The Miller’s Round" and title(14) == "The Verger’s Delight"

// The tests from here on hold each link to the tune that it gave when the page was first published.
// If one fails, links that people have sent, and the tunes in their diaries, have changed. So undo
// the change, and don't paste in the new answer.

// A hex digit for each pitch and a dot for each rest, and then how the phrase was made.
fn written(phrase: Phrase) -> Text {
  notes = phrase.melody.notes.map(note => note.map(pitch => pitch.hex(1)) else ".").join("")
  if phrase.link is some(link) { "{notes} {link.pattern.name} {link.source}" } else { notes }
}

test "a link to tune 1 of The Belfry Stairs still gives that tune" {
  tune = compose(:belfry, 1)
  expect tune.bell == 6
  expect tune.phrases.map(written) == [
    "012.010.", "123.121. climb 0", "345.343. leap 1",
    "2133.24.", "3244.35. climb 3", "5466.57. leap 4",
    "75.4324.", "97.6546. leap 6", "23.45.5.", "34.56.6. climb 8",
    "012.010. repeat 0",
  ]
}

// A thousand of a level's 99,999 tunes, spread from the first to the last.
const sample_seeds = List.filled_by(1000, at => 1 + at * 99_998 / 999)

fn fingerprint(level: Level) -> Text {
  var songbook = ""
  for seed in sample_seeds {
    tune = compose(level, seed)
    songbook.add("{title(seed)}, bell {tune.bell}: {tune.phrases.map(written).join(", ")}\n")
  }

  codec.hex(sha256.sha256(songbook)[..8])
}

test "links to every level still give the same titles and tunes, at the same speed" {
  set_time_limit(120s)
  (name, beat_length, published) = each(
    ("rehearsal", 600, "8e41422c8ff03f77"),
    ("mirror", 600, "b7dd96dac72783df"),
    ("fair", 540, "88b6a610914cbac4"),
    ("belfry", 500, "de705abb0bb6db10"),
    ("evensong", 520, "1f6e959e27f9bd66"),
    ("midnight", 480, "c3b9f5740607885e"),
  )
  level = Level.from_name(name) else panic("a link names its level")
  expect level.beat_length == beat_length
  expect fingerprint(level) == published
}
