import ./choir
import ./helpers { short_tune, theme, tune_of, variation }
import ./relaxed_proof { tally_both_ways }

// With half a second to a beat, the two owed notes fall at 9000 and 10500.
fn attempt_at(times: [Int], timing: Timing = :strict) -> Attempt {
  played(choir.whole(short_tune(), 500), timing, times)
}

fn played(passage: Passage, timing: Timing, times: [Int]) -> Attempt {
  var attempt = Attempt(passage, timing)
  for time in times { attempt.press(time) }
  attempt
}

fn verdicts(times: [Int], timing: Timing = :strict) -> List<Verdict> {
  attempt_at(times, timing).presses.map(press => press.verdict)
}

fn marks(attempt: Attempt) -> List<(Int, Verdict)> {
  attempt.presses.map(press => (press.beat, press.verdict))
}

test "a press may be out by two fifths of a beat, and no more" {
  expect verdicts([8800, 10700]) == [:rung, :rung]
  expect verdicts([8799, 10701]) == [:early, :late]
}

test "a stray press says what was there instead" {
  expect verdicts([8500, 9500]) == [:over_a_note, :on_a_rest]
}

test "ringing a note twice earns it once" {
  expect verdicts([8950, 9050]) == [:rung, :twice]
  expect attempt_at([8950, 9050]).tally() == Tally { owed: 2, rung: 1, strays: 1 }
}

test "a press that's too early doesn't use up the note" {
  expect verdicts([8760, 9000]) == [:early, :rung]
}

test "the bell can be tried before and after the tune" {
  expect verdicts([-2000, -251, 11750]) == []
  expect verdicts([-250, 11749]) == [:over_a_note, :on_a_rest]
}

test "a passage is judged by its own beats, in its own order" {
  var attempt = Attempt(Passage { tune: short_tune(), beat_length: 750, phrases: [2, 0] }, :strict)
  for time in [1800, 4051, 6000, 11624, 11625] { attempt.press(time) }
  expect marks(attempt) == [(2, :rung), (5, :late), (8, :over_a_note), (15, :on_a_rest)]
  expect attempt.tally() == Tally { owed: 2, rung: 1, strays: 3 }
}

test "the tally counts the notes that had a press near them" (moments: List<u8>) {
  times = moments.map(moment => 8000 + 12 * Int(moment))
  rung = [9000, 10500].count(due => times.any(time => (time - due).abs() <= 200))
  expect attempt_at(times).tally() == Tally { owed: 2, rung, strays: times.size - rung }
}

test "with relaxed timing a press may be out by three fifths of a beat, and no more" {
  expect marks(attempt_at([8700, 10800], :relaxed)) == [(18, :rung), (21, :rung)]
  expect marks(attempt_at([8699, 10801], :relaxed)) == [(17, :over_a_note), (22, :over_a_note)]
}

test "with relaxed timing a press that earns nothing is marked by its nearest beat" {
  expect marks(attempt_at([8700, 8749, 8750, 9249, 9250], :relaxed))
    == [(18, :rung), (17, :over_a_note), (18, :twice), (18, :twice), (19, :on_a_rest)]
}

// This owes beats 2, 3 and 4, which fall at 1000, 1500 and 2000, and its very last, at 3500.
fn crowded() -> Passage {
  tune = tune_of(5, [
    theme("1 2 3 3 3 . 0 3"),
    variation("2 3 4 4 4 . 1 4", 0, :climb),
    variation("3 4 5 5 5 . 2 5", 1, :climb),
  ])

  Passage { tune, beat_length: 500, phrases: [2] }
}

test "someone who's steadily late or early gets each of several notes in a row" {
  for lag in -300..=300 {
    times = [1000, 1500, 2000, 3500].map(due => due + lag)
    expect marks(played(crowded(), :relaxed, times))
      == [(2, :rung), (3, :rung), (4, :rung), (7, :rung)]
  }
}

test "a press between two notes earns only the earlier, or else the one that's left" {
  expect marks(played(crowded(), :relaxed, [1300])) == [(2, :rung)]
  expect marks(played(crowded(), :relaxed, [1301])) == [(3, :rung)]
  expect marks(played(crowded(), :relaxed, [1200, 1200, 1200]))
    == [(2, :rung), (3, :rung), (2, :twice)]
}

test "a press just after the last beat may earn it with relaxed timing, and is otherwise free" {
  expect marks(played(crowded(), :relaxed, [3800, 3800])) == [(7, :rung)]
  expect marks(played(crowded(), :relaxed, [3801])) == []
  expect marks(played(crowded(), :strict, [3800])) == []
}

// Times around the crowded passage, which often fall just on the edge of a note's reach.
fn crowded_times(moments: [u8]) -> List<Int> {
  moments.map(moment => 50 * (Int(moment) % 90) - 300)
}

test "strict timing judges each press by its nearest beat alone" (moments: List<u8>) {
  times = crowded_times(moments)
  var expected = List<(Int, Verdict)>()
  for time in times {
    for beat, mark in "xxBBB.xB".bytes {
      lag = time - 500 * beat
      if lag < -250 or lag >= 250 { continue }
      verdict: Verdict = match mark {
        '.' => :on_a_rest
        'x' => :over_a_note
        _ if expected.has((beat, :rung)) => :twice
        _ if lag < -200 => :early
        _ if lag > 200 => :late
        else => :rung
      }

      expected.push((beat, verdict))
    }
  }

  expect marks(played(crowded(), :strict, times)) == expected
}

// Tries every way of giving each note a press of its own.
fn most_notes(dues: [Int], times: [Int]) -> Int {
  due = dues.first() else return 0
  var most = most_notes(dues[1..], times)
  for at, time in times {
    if (time - due).abs() > 300 { continue }
    most = max(most, 1 + most_notes(dues[1..], times[..at].list() + times[at + 1..].list()))
  }

  most
}

type FewMoments = List<u8> where it.size <= 10

test "relaxed timing earns all the notes that it could, and no fewer stars" (moments: FewMoments) {
  times = crowded_times(moments).sorted()
  (strict, relaxed) = tally_both_ways(crowded(), times)
  expect strict == played(crowded(), :strict, times).tally()
  expect relaxed == played(crowded(), :relaxed, times).tally()
  expect relaxed.rung == most_notes([1000, 1500, 2000, 3500], times)
  expect relaxed.stars() >= strict.stars()
}

test "missed notes and stray presses both cost stars" {
  expect Tally { owed: 6, rung: 6, strays: 0 }.stars() == 3
  expect Tally { owed: 6, rung: 6, strays: 1 }.stars() == 2
  expect Tally { owed: 6, rung: 4, strays: 0 }.stars() == 2
  expect Tally { owed: 6, rung: 4, strays: 1 }.stars() == 1
  expect Tally { owed: 6, rung: 6, strays: 9 }.stars() == 1
  expect Tally { owed: 6, rung: 6, strays: 10 }.stars() == 0
  expect Tally { owed: 6, rung: 0, strays: 0 }.stars() == 0
}
