import ./helpers { owed_beats, short_tune, theme, tune_of, variation }

test "the player owes each note of the missing pitch, and no rest" {
  tune = short_tune()
  expect owed_beats(tune) == [18, 21]
  expect [-1, 0, 17, 19, 24].map(beat => tune.note_on(beat)) == [none, 1, 4, none, none]
  expect tune.demonstration(:climb) == 1 and tune.demonstration(:flip) is none
}

test "a new theme can't have the missing note" {
  var tune = short_tune()
  expect not tune.add(theme("7 6 5 . 6 7 8 ."))
  expect tune.add(theme("7 6 4 . 6 7 8 ."))
}

test "a pattern has to be demonstrated before it owes a note" {
  var tune = tune_of(5, [theme("2 3 4 . 3 4 1 .")])
  expect not tune.add(variation("3 4 5 . 4 5 2 .", 0, :climb))
}

test "a demonstration of one pattern doesn't teach another" {
  var tune = short_tune()
  expect not tune.add(variation("3 4 5 . 4 5 2 .", 0, :leap))
  expect tune.add(variation("3 4 5 . 4 5 2 .", 1, :climb))
}

test "a phrase with a gap in it can't be the source of an owed note" {
  var tune = tune_of(5, [
    theme("0 1 3 . 2 3 0 ."),
    variation("1 2 4 . 3 4 1 .", 0, :climb),
    variation("2 3 5 . 4 5 2 .", 1, :climb),
  ])
  expect not tune.add(variation("3 4 6 . 5 6 3 .", 2, :climb))
}

test "nor can it be the source of a phrase that owes nothing" {
  var tune = short_tune()
  expect not tune.add(variation("3 2 1 . 2 1 4 .", 2, :flip))
  expect tune.add(theme("3 2 1 . 2 1 4 ."))
}

test "a link has to be true, and has to point back" {
  var tune = short_tune()
  expect not tune.add(variation("1 2 3 . 2 3 1 .", 0, :repeat))
  expect not tune.add(variation("1 2 3 . 2 3 0 .", 3, :repeat))
  expect tune.add(variation("1 2 3 . 2 3 0 .", 0, :repeat))
}

test "nothing is owed before the phrase can be recognized" {
  var tune = short_tune()
  expect tune.add(theme("2 4 3 . 1 2 3 ."))
  expect not tune.add(variation("3 5 4 . 2 3 4 .", 3, :climb))
}

test "a phrase can't rest where one that starts the same way owes a note" {
  var tune = short_tune()
  expect not tune.add(theme("3 4 . 2 1 2 3 ."))
  expect tune.add(theme("3 2 . 2 1 2 3 ."))
}

test "turning over a flat phrase demonstrates nothing" {
  tune = tune_of(5, [theme("2 2 2 . 2 2 2 ."), variation("2 2 2 . 2 2 2 .", 0, :flip)])
  expect tune.demonstration(:flip) is none
}
