import ./choir
import ./helpers { short_tune }

// With half a second to a beat, the two owed notes fall at 9000 and 10500.
fn attempt_at(times: [Int]) -> Attempt {
  var attempt = Attempt(choir.whole(short_tune(), 500))
  for time in times { attempt.press(time) }
  attempt
}

fn verdicts(times: [Int]) -> List<Verdict> { attempt_at(times).presses.map(press => press.verdict) }

test "a press may be out by two fifths of a beat, and no more" {
  expect verdicts([8800, 10700]) == [:rung, :rung]
  expect verdicts([8799, 10701]) == [:early, :late]
}

test "a stray press says what was there instead" {
  expect verdicts([8500, 9500]) == [:over_a_note, :on_a_rest]
}

test "ringing a note twice earns it once" {
  expect verdicts([8950, 9050]) == [:rung, :twice]
  expect attempt_at([8950, 9050]).tally() == Tally { owed: 2, rung: 1, strays: 1 }
}

test "a press that's too early doesn't use up the note" {
  expect verdicts([8760, 9000]) == [:early, :rung]
}

test "the bell can be tried before and after the tune" {
  expect verdicts([-2000, -251, 11750]) == []
  expect verdicts([-250, 11749]) == [:over_a_note, :on_a_rest]
}

test "a passage is judged by its own beats, in its own order" {
  var attempt = Attempt(Passage { tune: short_tune(), beat_length: 750, phrases: [2, 0] })
  for time in [1800, 4051, 6000, 11624, 11625] { attempt.press(time) }
  expect attempt.presses.map(press => (press.beat, press.verdict))
    == [(2, :rung), (5, :late), (8, :over_a_note), (15, :on_a_rest)]
  expect attempt.tally() == Tally { owed: 2, rung: 1, strays: 3 }
}

test "the tally counts the notes that had a press near them" (moments: List<u8>) {
  times = moments.map(moment => 8000 + 12 * Int(moment))
  rung = [9000, 10500].count(due => times.any(time => (time - due).abs() <= 200))
  expect attempt_at(times).tally() == Tally { owed: 2, rung, strays: times.size - rung }
}

test "missed notes and stray presses both cost stars" {
  expect Tally { owed: 6, rung: 6, strays: 0 }.stars() == 3
  expect Tally { owed: 6, rung: 6, strays: 1 }.stars() == 2
  expect Tally { owed: 6, rung: 4, strays: 0 }.stars() == 2
  expect Tally { owed: 6, rung: 4, strays: 1 }.stars() == 1
  expect Tally { owed: 6, rung: 6, strays: 9 }.stars() == 1
  expect Tally { owed: 6, rung: 6, strays: 10 }.stars() == 0
  expect Tally { owed: 6, rung: 0, strays: 0 }.stars() == 0
}
