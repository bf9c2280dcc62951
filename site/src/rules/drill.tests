import ./choir
import ./composer
import ./levels { Level }

// The fair tune owes these beats, of 540 ms each.
const fair_owed = [26, 30, 50, 53, 76, 78]

fn score_of(level: Level, seed: Int, times: [Int]) -> Attempt {
  var score = Attempt(choir.whole(composer.compose(level, seed), level.beat_length))
  for time in times { score.press(time) }
  score
}

// Phrases are numbered from 1 here, as the player sees them.
fn numbers(phrases: [Size]) -> List<Int> { phrases.map(at => at + 1) }

fn fair_mistakes(beats: [Int], strays: [Int] = []) -> List<Int> {
  numbers(mistakes(score_of(:fair, 1, beats.map(beat => 540 * beat) + strays)))
}

test "each phrase with a missed note or a stray is taken once, in the tune's order" {
  expect fair_mistakes(fair_owed) == []
  expect fair_mistakes([]) == [4, 7, 10]
  expect fair_mistakes([26, 30, 50, 76, 78]) == [7]
  expect fair_mistakes([87, 26, 26, 27, 50, 53, 76, 78, 0]) == [1, 4, 11]
}

test "a stray belongs to the phrase of its nearest beat" {
  expect fair_mistakes(fair_owed, strays: [540 * 32 - 270]) == [5]
  expect fair_mistakes(fair_owed, strays: [540 * 32 - 271]) == [4]
  expect fair_mistakes(fair_owed, strays: [-270]) == [1]
  expect fair_mistakes(fair_owed, strays: [-271, 540 * 88 - 270]) == []
}

test "a lead-up is the source, after a demonstration if the phrase owes by a new pattern" {
  tune = composer.compose(:fair, 1)
  (number, first, later): (Size, List<Int>, List<Int>) = each(
    (5, [], []),
    (2, [1], [1]),
    (11, [1], [1]),
    (4, [2, 3], [3]),
    (7, [1, 2, 6], [6]),
    (10, [2, 3, 9], [9]),
  )
  expect numbers(lead_up(tune, number - 1, false)) == first
  expect numbers(lead_up(tune, number - 1, true)) == later
}
