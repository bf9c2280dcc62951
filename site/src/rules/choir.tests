import ./composer
import ./helpers { short_tune }
import ./levels { Level }

fn bells_on(passage: Passage, beat: Int) -> Text {
  bells = passage.sounds_on(beat)
    .filter_map(sound => if sound is :bell(pitch) { "{pitch}" } else { none })
  if bells.is_empty() { "." } else { bells.join("+") }
}

fn all_bells(passage: Passage) -> Text {
  var beats = List<Text>()
  for beat in passage.first_beat()..passage.end_beat() { beats.push(bells_on(passage, beat)) }
  beats.join(" ")
}

test "a whole tune is counted in, leaves gaps for bell 5, and ends on a chord without it" {
  expect all_bells(whole(short_tune(), 500))
    == ". . . . 1 2 3 . 2 3 0 . 2 3 4 . 3 4 1 . 3 4 . . 4 . 2 . 0+2+4+7 . . ."
}

test "a run is counted in, and ends with two beats in which nothing sounds" {
  passage = Passage { tune: short_tune(), beat_length: 750, phrases: [1, 2], kind: :run }
  expect all_bells(passage) == ". . . . 2 3 4 . 3 4 1 . 3 4 . . 4 . 2 . . ."
  expect passage.sounds_on(16).is_empty() and passage.sounds_on(17).is_empty()
}

test "a passage plays just its phrases, in its own order" {
  passage = Passage { tune: short_tune(), beat_length: 500, phrases: [2, 0] }
  expect all_bells(passage) == "3 4 . . 4 . 2 . 1 2 3 . 2 3 0 ."
}

test "the conductor taps loudly only for the count-in, and the choir hums once in each phrase" {
  passage = whole(short_tune(), 500)
  expect passage.sounds_on(-1) == [:tap(is_loud: true)]
  expect passage.sounds_on(0) == [:tap(is_loud: false), :bell(1), :hum(-14)]
  expect passage.sounds_on(1) == [:tap(is_loud: false), :bell(2)]
}

test "a tune's last note is on the beat from which a stop finishes it" {
  set_time_limit(120s)
  level = each(Level.all)
  for seed in 1..=20 {
    passage = whole(composer.compose(level, seed), level.beat_length)
    beat = passage.last_note_time() / level.beat_length
    expect passage.note_on(beat) is not none and passage.note_on(beat + 1) is none
    expect beat + 2 == passage.beat_count()
  }
}
