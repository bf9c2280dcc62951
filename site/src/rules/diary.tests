test "a level keeps its best stars, and practice doesn't count" {
  var diary = Diary {}
  expect diary.record(Entry { level: :fair, seed: 1, stars: 2 })
  expect not diary.record(Entry { level: :fair, seed: 1, stars: 3 })
  expect diary.record(Entry { level: :fair, seed: 2, stars: 1 })
  expect diary.record(Entry { level: :mirror, seed: 1, stars: 3 })
  expect Level.all.map(level => diary.best(level)) == [0, 3, 2, 0, 0, 0]
}

test "the suggested level follows the hardest one passed, as far as the last" {
  var diary = Diary {}
  _ = diary.record(Entry { level: :rehearsal, seed: 1, stars: 1 })
  expect diary.suggested_level() == :rehearsal
  _ = diary.record(Entry { level: :fair, seed: 1, stars: 2 })
  expect diary.suggested_level() == :belfry
  _ = diary.record(Entry { level: :midnight, seed: 1, stars: 3 })
  expect diary.suggested_level() == :midnight
}
