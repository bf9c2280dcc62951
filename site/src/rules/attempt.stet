// The player's presses during one passage, and what each was worth. Beats are the passage's own,
// and times are in milliseconds from its beat 0.
import ./choir { Passage }

// How many fifths of a beat a press may be out by, either way.
pub table Timing | leeway: Int {
  strict         | 2
  relaxed        | 3
}

pub type Verdict = rung | early | late | twice | on_a_rest | over_a_note

// Only the verdict `rung` credits a note, and then `beat` is that note's. A stray's is the nearest.
pub data Press { time: Int, beat: Int, verdict: Verdict }

pub type Attempt {
  pub readonly passage: Passage,
  pub readonly timing: Timing,
  pub readonly presses: List<Press>,
}
  // A press is credited only to a note that was owed, and only if it was on time.
  claim every press in @presses {
    if press.verdict == :rung {
      @passage.is_owed(press.beat)
        and is_on_time(press.time, press.beat, @passage.beat_length, @timing)
    }
  }
  // A stray belongs to its nearest beat.
  claim every press in @presses {
    if press.verdict != :rung {
      -@passage.beat_length
        <= 2 * (press.time - press.beat * @passage.beat_length)
        < @passage.beat_length
    }
  }
  // No note is credited twice.
  claim every later, press in @presses {
    every earlier in 0..later {
      not (credits(press, press.beat) and credits(@presses[earlier], press.beat))
    }
  }

// A press may be out by two fifths of a beat, either way, or by three with relaxed timing.
pub spec fn is_on_time(time: Int, beat: Int, beat_length: Int, timing: Timing) -> Bool {
  5 * (time - beat * beat_length).abs()
    <= if timing == :relaxed { 3 * beat_length } else { 2 * beat_length }
}

// The note is owed, it isn't yet rung, and a press at this time is near enough to it.
pub spec fn is_in_reach(attempt: Attempt, time: Int, beat: Int) -> Bool {
  attempt.passage.is_owed(beat)
    and not attempt.is_rung(beat)
    and is_on_time(time, beat, attempt.passage.beat_length, attempt.timing)
}

// Each beat reaches half way to its neighbors.
pub spec fn is_during(time: Int, passage: Passage) -> Bool {
  -passage.beat_length <= 2 * time < (2 * passage.beat_count() - 1) * passage.beat_length
}

fn credits(press: Press, beat: Int) -> Bool { press.verdict == :rung and press.beat == beat }

pub fn Attempt.new(passage: Passage, timing: Timing) -> Attempt {
  claim result.presses.is_empty() and result.passage == passage and result.timing == timing

  Attempt { passage, timing, presses: [] }
}

pub fn Attempt.is_rung(self, beat: Int) -> Bool {
  claim result == any press in @presses { press.verdict == :rung and press.beat == beat }

  @presses.any(press => credits(press, beat))
}

// A press before or after the passage's phrases is free, so it isn't recorded unless it earns a
// note.
pub fn Attempt.press(edit self, time: Int) {
  // One press can be credited to only one note.
  claim every a: Int {
    every b: Int {
      if @is_rung(a) and not old @is_rung(a) and @is_rung(b) and not old @is_rung(b) { a == b }
    }
  }

  // With either timing, a press earns the note that's in reach, and takes none away. If two are in
  // reach, which takes relaxed timing, it earns the earlier.
  claim every beat: Int {
    @is_rung(beat)
      == (old @is_rung(beat)
        or (is_in_reach(old self, time, beat) and not is_in_reach(old self, time, beat - 1)))
  }

  // A press during the phrases is recorded once, and the earlier ones stay as they were.
  claim if is_during(time, @passage) or any beat: Int { is_in_reach(old self, time, beat) } {
    @presses.last() is some(latest) and latest.time == time and @presses == old @presses + [latest]
  } else {
    @presses == old @presses
  }

  claim @passage == old @passage and @timing == old @timing

  if @note_in_reach(time) is some(beat) {
    return @presses.push(Press { time, beat, verdict: :rung })
  }

  nearest = (time + @passage.beat_length / 2).floor_div(@passage.beat_length)
  if nearest < 0 or nearest >= @passage.beat_count() { return }
  @presses.push(Press { time, beat: nearest, verdict: @judge_stray(time, nearest) })
}

// The earlier note comes first, since the next press may still reach the later one.
fn Attempt.note_in_reach(self, time: Int) -> Int? {
  earlier = time.floor_div(@passage.beat_length)
  [earlier, earlier + 1].first_where(beat => {
    @passage.is_owed(beat)
      and not @is_rung(beat)
      and 5 * (time - beat * @passage.beat_length).abs() <= @timing.leeway * @passage.beat_length
  })
}

fn Attempt.judge_stray(self, time: Int, beat: Int) -> Verdict {
  pitch = @passage.note_on(beat) else return :on_a_rest
  if pitch != @passage.tune.bell { return :over_a_note }
  if @is_rung(beat) { return :twice }
  if time < beat * @passage.beat_length { :early } else { :late }
}

pub data Tally { owed: Size, rung: Size, strays: Size }

pub fn Attempt.tally(self) -> Tally {
  claim result.rung + result.strays == @presses.size

  // The code counts presses, but the player is told of notes. There are just as many of each.
  claim result.owed == range_list(0, @passage.beat_count()).count(beat => @passage.is_owed(beat))
  claim result.rung == range_list(0, @passage.beat_count()).count(beat => @is_rung(beat))
  claim result.rung <= result.owed

  proof credits_match_notes(self, @presses.size)
  rung = @presses.count(press => press.verdict == :rung)
  Tally { owed: @passage.owed_beats().size, rung, strays: @presses.size - rung }
}

// Each of the first `size` presses that's credited adds one note that the earlier ones hadn't rung.
proof fn credits_match_notes(attempt: Attempt, size: Size) {
  require size <= attempt.presses.size

  spec beats = range_list(0, attempt.passage.beat_count())
  claim attempt.presses[..size].count(press => press.verdict == :rung)
    == beats.count(beat => is_credited(beat, attempt.presses[..size]))

  if size == 0 { return }
  credits_match_notes(attempt, size - 1)
  latest = attempt.presses[size - 1]
  if latest.verdict == :rung {
    count_differs_at(
      beats,
      latest.beat,
      beat => is_credited(beat, attempt.presses[..size]),
      beat => is_credited(beat, attempt.presses[..size - 1]),
    )
  }
}

spec fn is_credited(beat: Int, presses: [Press]) -> Bool {
  any press in presses { press.verdict == :rung and press.beat == beat }
}

pub type Stars = Int where 0 <= it <= 3

// Stray presses count against the player, so ringing in every silence doesn't pay.
pub fn Tally.stars(self) -> Stars {
  claim (result == 3) == (@rung == @owed and @strays == 0)
  claim (result >= 2) == (3 * @rung >= 2 * (@owed + @strays))
  claim (result >= 1) == (5 * @rung >= 2 * (@owed + @strays))

  chances = @owed + @strays
  if @rung == @owed and @strays == 0 { return 3 }
  if 3 * @rung >= 2 * chances { return 2 }
  if 5 * @rung >= 2 * chances { 1 } else { 0 }
}

// Nobody loses a star by ringing more of their notes, or gains one by a stray.
pub proof fn better_play_never_costs_stars(worse: Tally, better: Tally) {
  require worse.owed == better.owed
  require worse.rung <= better.rung <= better.owed and better.strays <= worse.strays
  claim better.stars() >= worse.stars()
}
