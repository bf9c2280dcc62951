// The proof that relaxed timing never costs a star. The page calls none of this.
import ./attempt { Attempt, Tally, is_during, is_in_reach, is_on_time }
import ./choir { Passage }

// The same presses, in the order that they're made, never earn fewer stars with relaxed timing.
// This is a plain function, since a `proof fn` can't call `press`.
pub fn tally_both_ways(passage: Passage, times: [Int]) -> (Tally, Tally) {
  require every at in 1..times.size { times[at - 1] <= times[at] }
  claim result.1.rung >= result.0.rung and result.1.strays <= result.0.strays
  claim result.1.stars() >= result.0.stars()

  var strict = Attempt(passage, :strict), relaxed = Attempt(passage, :relaxed)
  for at, time in times {
    invariant if at == 0 {
      relaxed.presses.is_empty() and strict.presses.is_empty()
    } else {
      has_kept_up(relaxed, strict, times[at - 1])
    }

    spec (was_strict, was_relaxed) = (strict, relaxed)
    spec length = passage.beat_length
    spec near = time.floor_div(length)
    strict.press(time)
    relaxed.press(time)

    // Strict timing never has two notes in reach, so it earns any that is.
    prove every beat: Int {
      strict.is_rung(beat) == (was_strict.is_rung(beat) or is_in_reach(was_strict, time, beat))
    }

    // A free press from before the tune can't use up a note, since the first beat is never owed.
    prove not passage.is_owed(0)
    prove every beat: Int {
      if is_on_time(time, beat, length, :relaxed) { beat == near or beat == near + 1 }
    }

    spec strict_earns =
      is_in_reach(was_strict, time, near) or is_in_reach(was_strict, time, near + 1)
    spec relaxed_earns =
      is_in_reach(was_relaxed, time, near) or is_in_reach(was_relaxed, time, near + 1)
    prove stray_count(strict)
      == stray_count(was_strict) + if is_during(time, passage) and not strict_earns { 1 } else { 0 }
    prove stray_count(relaxed)
      == stray_count(was_relaxed)
        + if is_during(time, passage) and not relaxed_earns { 1 } else { 0 }

    // Only the coming beat can have been earned ahead of strict timing.
    prove every beat: Int {
      if relaxed.is_rung(beat)
          and not strict.is_rung(beat)
          and 5 * (time - beat * length) <= 2 * length {
        beat == near + 1
      }
    }

    prove if relaxed.is_rung(near + 1) and not strict.is_rung(near + 1) {
      stray_count(strict) > stray_count(relaxed)
    }
  }

  (strict.tally(), relaxed.tally())
}

// Relaxed timing may earn a note so early that strict timing could still earn it by a later press,
// which would then be a stray. But whenever that's so, it has already saved a stray.
spec fn has_kept_up(relaxed: Attempt, strict: Attempt, now: Int) -> Bool {
  length = strict.passage.beat_length
  saved = stray_count(strict) - stray_count(relaxed)
  saved >= 0 and relaxed.presses.size >= strict.presses.size and every beat: Int {
    if relaxed.is_rung(beat)
        and not strict.is_rung(beat)
        and 5 * (now - beat * length) <= 2 * length {
      saved >= 1 and 2 * length < 5 * (beat * length - now) <= 3 * length
    }
  }
}

spec fn stray_count(attempt: Attempt) -> Int {
  attempt.presses.size - attempt.presses.count(press => press.verdict == :rung)
}
