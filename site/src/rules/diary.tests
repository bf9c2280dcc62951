test "a level keeps its best stars, and practice doesn't count" {
  var diary = Diary {}
  expect diary.record(Entry { level: :fair, seed: 1, stars: 2 })
  expect not diary.record(Entry { level: :fair, seed: 1, stars: 3 })
  expect diary.record(Entry { level: :fair, seed: 2, stars: 1 })
  expect diary.record(Entry { level: :mirror, seed: 1, stars: 3 })
  expect Level.all.map(level => diary.best(level)) == [0, 3, 2, 0, 0, 0]
}

test "the suggested level follows the hardest one passed, as far as the last" {
  var diary = Diary {}
  _ = diary.record(Entry { level: :rehearsal, seed: 1, stars: 1 })
  expect diary.suggested_level() == :rehearsal
  _ = diary.record(Entry { level: :fair, seed: 1, stars: 2 })
  expect diary.suggested_level() == :belfry
  _ = diary.record(Entry { level: :midnight, seed: 1, stars: 3 })
  expect diary.suggested_level() == :midnight
}

// What a later page, or a slip of the hand, might leave in the list of entries.
table Oddity    | written: Str {
  unknown_level | `{"level":"dawn","seed":4,"stars":2}`
  many_stars    | `{"level":"fair","seed":1000,"stars":4}`
  few_stars     | `{"stars":-1,"seed":1000,"level":"fair"}`
  no_stars      | `{"level":"fair","seed":1000}`
  huge_seed     | `{"level":"fair","seed":123456789012345678901234567890,"stars":3}`
  other_shape   | `{"tune":["fair",1000],"stars":{"gold":1.50},"by":"Zo\u00eb"}`
  list          | `["fair",1000,3]`
  word          | `"fair"`
  number        | `1e999`
  null          | `null`
}

type Written = good(level: Level, seed: u8, stars: Stars) | odd(Oddity)

test "whatever else is in the list, each good entry counts, and a save only adds its own" (
  written: List<Written>,
) {
  var texts = List<Text>(), best = List.filled(6, 0)
  for item in written {
    match item {
      :good(level, seed, stars) => {
        texts.push(json.fill(`{"level":?,"seed":?,"stars":?}`, level, seed, stars))
        best[Int(level)] = max(best[Int(level)], stars)
      }
      :odd(oddity) => texts.push(oddity.written)
    }
  }

  var diary = from_text(`{"entries":[` + texts.join(",") + "]}") else panic("it has a list")
  expect Level.all.map(level => Int(diary.best(level))) == best
  expect diary.record(Entry { level: :fair, seed: 1000, stars: 2 })
  texts.push(`{"level":"fair","seed":1000,"stars":2}`)
  expect to_text(diary) == `{"entries":[` + texts.join(",") + "]}"
}
