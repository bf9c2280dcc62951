// A drill of the phrases that the player got wrong, each in short runs until it's learned.
import ./attempt { Attempt, Timing }
import ./choir { BeatLength, Passage }
import ./levels { Level }
import ./melody { Pattern, beats_per_phrase }
import ./tune { Tune, is_heard_in_full }

pub type Speed = slow | full
pub type Fate = learned | skipped

// `phrases` are positions in the tune. The first few have `fates`, and the next is being drilled.
// `runs` has only those that were finished.
pub type Drill {
  pub readonly tune: Tune,
  pub readonly level: Level,
  pub readonly timing: Timing,
  pub readonly phrases: List<Size>,
  pub readonly fates: List<Fate>,
  pub readonly runs: List<Attempt>,
}
  claim @fates.size <= @phrases.size
  claim every run in @runs { run.passage.tune == @tune and run.timing == @timing }
  // A phrase is learned only when its last two finished runs were a clean slow one and then a clean
  // one at full speed.
  claim every order, fate in @fates {
    if fate == :learned {
      is_earned(@runs.filter(run => drilled_by(run) == @phrases[order]), @level)
    }
  }
  // Once a run has owed by a pattern, the drill has played that pattern's demonstration.
  claim every run in @runs {
    if drilled_by(run) is some(at) and owing_pattern(@tune, at) is some(pattern) {
      any earlier in @runs { opens_by_showing(earlier.passage, pattern, @tune) }
    }
  }
  claim every method {
    @tune == old @tune
      and @level == old @level
      and @timing == old @timing
      and @phrases == old @phrases
  }
  claim every later, at in @phrases {
    at < @tune.phrases.size and every earlier in 0..later { @phrases[earlier] < at }
  }

spec fn is_earned(runs: [Attempt], level: Level) -> Bool {
  runs.size >= 2
    and is_faultless(runs[runs.size - 2])
    and 2 * runs[runs.size - 2].passage.beat_length == 3 * level.beat_length
    and is_faultless(runs[runs.size - 1])
    and runs[runs.size - 1].passage.beat_length == level.beat_length
}

spec fn is_faultless(run: Attempt) -> Bool {
  (every beat in 0..run.passage.beat_count() {
    if run.passage.is_owed(beat) { run.is_rung(beat) }
  }) and every press in run.presses { press.verdict == :rung }
}

// The passage opens with two phrases that are heard in full, and just this pattern leads from the
// first to the second.
spec fn opens_by_showing(passage: Passage, pattern: Pattern, tune: Tune) -> Bool {
  passage.tune == tune
    and passage.phrases.size > 2
    and is_heard_in_full(tune.phrases[passage.phrases[0]], tune.bell)
    and is_heard_in_full(tune.phrases[passage.phrases[1]], tune.bell)
    and every other: Pattern {
      tune.phrases[passage.phrases[1]].melody.follows(
        tune.phrases[passage.phrases[0]].melody,
        other,
      ) == (other == pattern)
    }
}

// Every note that's owed in a run follows from a phrase heard in full in that run, by a pattern
// that was demonstrated in that run or in one that the drill has finished.
pub proof fn owed_note_follows(drill: Drill, run: Passage, beat: Int) {
  require drill.next_run() == run and run.is_owed(beat)

  spec tune = drill.tune
  spec order = beat / beats_per_phrase
  claim order == run.phrases.size - 1 and order > 0
  claim is_heard_in_full(tune.phrases[run.phrases[order - 1]], tune.bell)
  claim tune.phrases[run.phrases[order]].link is some(link)
    and tune.phrases[run.phrases[order - 1]].melody.moved(link.pattern, beat % beats_per_phrase)
      == Int(tune.bell)
    and (opens_by_showing(run, link.pattern, tune)
      or any earlier in drill.runs { opens_by_showing(earlier.passage, link.pattern, tune) })
}

pub fn Drill.new(score: Attempt, level: Level) -> Drill {
  require score.passage == choir.whole(score.passage.tune, level.beat_length)
  claim result.tune == score.passage.tune
    and result.level == level
    and result.timing == score.timing
  claim result.phrases == mistakes(score) and result.fates.is_empty() and result.runs.is_empty()

  Drill {
    tune: score.passage.tune,
    level,
    timing: score.timing,
    phrases: mistakes(score),
    fates: [],
    runs: [],
  }
}

// This is none once the drill is over.
pub fn Drill.current(self) -> Size? { @phrases.get(@fates.size) }

pub fn Drill.speed(self) -> Speed {
  run = @runs.last() else return :slow
  was_slow = run.passage.beat_length == beat_length(@level, :slow)
  if drilled_by(run) == @current() and was_slow and is_clean(run) { :full } else { :slow }
}

pub fn Drill.next_run(self) -> Passage? {
  claim (result is none) == (@fates.size == @phrases.size)
  claim if result is some(run) {
    run.tune == @tune and run.kind == :run and run.phrases.last() == @phrases[@fates.size]
  }

  at = try @current()
  Passage {
    tune: @tune,
    beat_length: beat_length(@level, @speed()),
    phrases: lead_up(@tune, at, @has_owed_by(owing_pattern(@tune, at))) + [at],
    kind: :run,
  }
}

// Takes a run whose phrase has ended. The drill never hears of one that's left unfinished.
pub fn Drill.finish(edit self, run: Attempt) {
  require @next_run() == run.passage and run.timing == @timing
  claim @runs == old @runs + [run]

  // A clean run at full speed does make the phrase learned, and a clean slow one does lead to it.
  spec is_slow = 2 * run.passage.beat_length == 3 * (old @level).beat_length
  claim is_slow or run.passage.beat_length == @level.beat_length
  claim @fates
    == if is_faultless(run) and not is_slow { old @fates + [Fate.learned] } else { old @fates }
  claim (@speed() == :full) == (is_faultless(run) and is_slow)

  was_clean = is_clean(run)
  if @speed() == :full and was_clean { @fates.push(:learned) }
  @runs.push(run)
  prove @runs.last() == run
}

pub fn Drill.skip(edit self) {
  claim @fates == if old @current() is none { old @fates } else { old @fates + [Fate.skipped] }
  claim @runs == old @runs

  if @current() is not none { @fates.push(:skipped) }
}

fn Drill.has_owed_by(self, pattern: Pattern?) -> Bool {
  @runs.any(run => drilled_by(run) is some(at) and owing_pattern(@tune, at) == pattern)
}

fn drilled_by(run: Attempt) -> Size? { run.passage.phrases.last() }

fn beat_length(level: Level, speed: Speed) -> BeatLength {
  if speed == :slow { level.beat_length * 3 / 2 } else { level.beat_length }
}

pub fn is_clean(run: Attempt) -> Bool {
  claim result == is_faultless(run)

  tally = run.tally()
  tally.rung == tally.owed and tally.strays == 0
}

// The phrases that had a missed note or a stray, by their places in the attempt's passage.
pub fn mistakes(score: Attempt) -> List<Size> {
  // Each is taken once, in the order that they were played.
  claim every later, order in result {
    order < score.passage.phrases.size and every earlier in result[..later] { earlier < order }
  }

  claim every order in 0..score.passage.phrases.size {
    result.has(Size(order))
      == any beat in order * beats_per_phrase..(order + 1) * beats_per_phrase {
        (score.passage.is_owed(beat) and not score.is_rung(beat))
          or any press in score.presses { press.beat == beat and press.verdict != :rung }
      }
  }

  var orders = List<Size>()
  for order in 0..score.passage.phrases.size {
    if has_mistake(score, Size(order)) { orders.push(Size(order)) }
  }

  orders
}

fn has_mistake(score: Attempt, order: Size) -> Bool {
  for beat in order * beats_per_phrase..(order + 1) * beats_per_phrase {
    if score.passage.is_owed(beat) and not score.is_rung(beat) { return true }
    if score.presses.any(press => press.beat == beat and press.verdict != :rung) { return true }
  }

  false
}

// The pattern by which a phrase owes its notes, or none if it owes nothing.
fn owing_pattern(tune: Tune, at: Size) -> Pattern? {
  if tune.phrases[at].melody.has(tune.bell) { tune.phrases[at].link?.pattern } else { none }
}

// The phrases that lead up to the one at `at`. `is_known` says that the player has already been
// shown the pattern that it owes by.
fn lead_up(tune: Tune, at: Size, is_known: Bool) -> List<Size> {
  link = tune.phrases[at].link else return []
  if is_known or owing_pattern(tune, at) is none { return [link.source] }
  shown = Size(tune.demonstration(link.pattern) else panic("a pattern is shown before it owes"))
  lesson = tune.phrases[shown].link else panic("a demonstration has a source")
  if shown == link.source { [lesson.source, shown] } else { [lesson.source, shown, link.source] }
}
