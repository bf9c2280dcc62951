// A drill of the phrases that the player got wrong, each in short runs until it's learned.
import ./attempt { Attempt, BeatLength }
import ./choir { Passage }
import ./levels { Level }
import ./melody { Pattern, beats_per_phrase }
import ./tune { Tune }

pub type Speed = slow | full
pub type Fate = learned | skipped

// `phrases` are positions in the tune. The first few have `fates`, and the next is being drilled.
// `runs` has only those that were finished.
pub type Drill {
  pub readonly tune: Tune,
  pub readonly level: Level,
  pub readonly phrases: List<Size>,
  pub readonly fates: List<Fate>,
  pub readonly runs: List<Attempt>,
}

pub fn Drill.new(score: Attempt, level: Level) -> Drill {
  require score.passage == choir.whole(score.passage.tune, level.beat_length)

  Drill { tune: score.passage.tune, level, phrases: mistakes(score), fates: [], runs: [] }
}

// This is none once the drill is over.
pub fn Drill.current(self) -> Size? { @phrases.get(@fates.size) }

pub fn Drill.speed(self) -> Speed {
  run = @runs.last() else return :slow
  was_slow = run.passage.beat_length == beat_length(@level, :slow)
  if drilled_by(run) == @current() and was_slow and is_clean(run) { :full } else { :slow }
}

pub fn Drill.next_run(self) -> Passage? {
  at = try @current()
  Passage {
    tune: @tune,
    beat_length: beat_length(@level, @speed()),
    phrases: lead_up(@tune, at, @has_owed_by(owing_pattern(@tune, at))) + [at],
    kind: :run,
  }
}

// Takes a run whose phrase has ended. The drill never hears of one that's left unfinished.
pub fn Drill.finish(edit self, run: Attempt) {
  require @next_run() == run.passage

  if @speed() == :full and is_clean(run) { @fates.push(:learned) }
  @runs.push(run)
}

pub fn Drill.skip(edit self) {
  if @current() is not none { @fates.push(:skipped) }
}

fn Drill.has_owed_by(self, pattern: Pattern?) -> Bool {
  @runs.any(run => drilled_by(run) is some(at) and owing_pattern(@tune, at) == pattern)
}

fn drilled_by(run: Attempt) -> Size? { run.passage.phrases.last() }

fn beat_length(level: Level, speed: Speed) -> BeatLength {
  if speed == :slow { level.beat_length * 3 / 2 } else { level.beat_length }
}

pub fn is_clean(run: Attempt) -> Bool {
  tally = run.tally()
  tally.rung == tally.owed and tally.strays == 0
}

// The phrases that had a missed note or a stray, by their places in the attempt's passage.
pub fn mistakes(score: Attempt) -> List<Size> {
  // Each is taken once, in the order that they were played.
  claim every later, order in result {
    order < score.passage.phrases.size and every earlier in result[..later] { earlier < order }
  }

  claim every order in 0..score.passage.phrases.size {
    result.has(Size(order))
      == any beat in order * beats_per_phrase..(order + 1) * beats_per_phrase {
        (score.passage.is_owed(beat) and not score.is_rung(beat))
          or any press in score.presses { press.beat == beat and press.verdict != :rung }
      }
  }

  var orders = List<Size>()
  for order in 0..score.passage.phrases.size {
    if has_mistake(score, Size(order)) { orders.push(Size(order)) }
  }

  orders
}

fn has_mistake(score: Attempt, order: Size) -> Bool {
  for beat in order * beats_per_phrase..(order + 1) * beats_per_phrase {
    if score.passage.is_owed(beat) and not score.is_rung(beat) { return true }
    if score.presses.any(press => press.beat == beat and press.verdict != :rung) { return true }
  }

  false
}

// The pattern by which a phrase owes its notes, or none if it owes nothing.
fn owing_pattern(tune: Tune, at: Size) -> Pattern? {
  if tune.phrases[at].melody.has(tune.bell) { tune.phrases[at].link?.pattern } else { none }
}

// The phrases that lead up to the one at `at`. `is_known` says that the player has already been
// shown the pattern that it owes by.
fn lead_up(tune: Tune, at: Size, is_known: Bool) -> List<Size> {
  link = tune.phrases[at].link else return []
  if is_known or owing_pattern(tune, at) is none { return [link.source] }
  shown = Size(tune.demonstration(link.pattern) else panic("a pattern is shown before it owes"))
  lesson = tune.phrases[shown].link else panic("a demonstration has a source")
  if shown == link.source { [lesson.source, shown] } else { [lesson.source, shown, link.source] }
}
