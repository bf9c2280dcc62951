test "a level keeps its best stars, and practice doesn't count" {
  var diary = Diary {}
  expect diary.record(Entry { level: :fair, seed: 1, stars: 2 }, :undecided) == :for_stars
  expect diary.record(Entry { level: :fair, seed: 1, stars: 3 }, :undecided) == :practice
  expect diary.record(Entry { level: :fair, seed: 2, stars: 1 }, :undecided) == :for_stars
  expect diary.record(Entry { level: :mirror, seed: 1, stars: 3 }, :undecided) == :for_stars
  expect Level.all.map(level => diary.best(level)) == [0, 3, 2, 0, 0, 0]
}

test "the suggested level follows the hardest one passed, as far as the last" {
  var diary = Diary {}
  _ = diary.record(Entry { level: :rehearsal, seed: 1, stars: 1 }, :undecided)
  expect diary.suggested_level() == :rehearsal
  _ = diary.record(Entry { level: :fair, seed: 1, stars: 2 }, :undecided)
  expect diary.suggested_level() == :belfry
  _ = diary.record(Entry { level: :midnight, seed: 1, stars: 3 }, :undecided)
  expect diary.suggested_level() == :midnight
}

// What a later page, or a slip of the hand, might leave in the list of entries.
table Oddity    | written: Str {
  unknown_level | `{"level":"dawn","seed":4,"stars":2}`
  many_stars    | `{"level":"fair","seed":1000,"stars":4}`
  few_stars     | `{"stars":-1,"seed":1000,"level":"fair"}`
  no_stars      | `{"level":"fair","seed":1000}`
  huge_seed     | `{"level":"fair","seed":123456789012345678901234567890,"stars":3}`
  other_shape   | `{"tune":["fair",1000],"stars":{"gold":1.50},"by":"Zo\u00eb"}`
  list          | `["fair",1000,3]`
  word          | `"fair"`
  number        | `1e999`
  null          | `null`
}

type Written = good(level: Level, seed: u8, stars: Stars) | odd(Oddity)

test "whatever else is in the list, each good entry counts, and a save only adds its own" (
  written: List<Written>,
) {
  var texts = List<Text>(), best = List.filled(6, 0)
  for item in written {
    match item {
      :good(level, seed, stars) => {
        texts.push(json.fill(`{"level":?,"seed":?,"stars":?}`, level, seed, stars))
        best[Int(level)] = max(best[Int(level)], stars)
      }
      :odd(oddity) => texts.push(oddity.written)
    }
  }

  var diary = from_text(`{"entries":[` + texts.join(",") + "]}") else panic("it has a list")
  expect Level.all.map(level => Int(diary.best(level))) == best
  expect diary.record(Entry { level: :fair, seed: 1000, stars: 2 }, :undecided) == :for_stars
  texts.push(`{"level":"fair","seed":1000,"stars":2}`)
  expect to_text(diary) == `{"entries":[` + texts.join(",") + "]}"
}

type TabNumber = Int where 0 <= it < 4
type Move = abandon | press | finish(Stars)

test "however the goes of four tabs at two tunes are mixed, each tune has its first go's stars" (
  moves: List<(TabNumber, Move)>,
) {
  var diary = Diary {}, goes = List.filled(4, Go.undecided)

  // The model names each go by its tab and how many goes that tab has had.
  var counts = [0; 4], firsts = Map<Level, (Int, Int)>(), stars_kept = List.filled(6, 0)
  for (tab, move) in moves {
    level = Level.all[tab % 2]
    if move != :abandon {
      stars: Stars = if move is :finish(earned) { earned } else { 0 }
      goes[tab] = diary.record(Entry { level, seed: 1, stars }, goes[tab])
      name = (Int(tab), counts[tab])
      is_first = firsts.get_or_insert(level, name) == name
      expect goes[tab] == if is_first { Go.for_stars } else { Go.practice }
      if is_first { stars_kept[Int(level)] = stars }
    }

    if move != :press {
      goes[tab] = :undecided
      counts[tab] += 1
    }

    expect Level.all.map(it => Int(diary.best(it))) == stars_kept
    expect diary.has(level, 1) == firsts.has(level)
  }
}

test "a go whose first save was lost keeps its stars, unless another has kept some since" {
  entry = Entry { level: :fair, seed: 1, stars: 2 }
  var empty = Diary {}
  expect empty.record(entry, :for_stars) == :for_stars and empty.entries == [entry]
  other = Entry { ..entry, stars: each(1, 3) }
  var taken = Diary { entries: [other] }
  expect taken.record(entry, :for_stars) == :practice and taken.entries == [other]
}
