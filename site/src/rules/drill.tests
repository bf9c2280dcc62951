import ./composer

// The fair tune owes these beats, of 540 ms each.
const fair_owed = [26, 30, 50, 53, 76, 78]

fn score_of(level: Level, seed: Int, times: [Int], timing: Timing = :strict) -> Attempt {
  var score = Attempt(choir.whole(composer.compose(level, seed), level.beat_length), timing)
  for time in times { score.press(time) }
  score
}

// Phrases are numbered from 1 here, as the player sees them.
fn numbers(phrases: [Size]) -> List<Int> { phrases.map(at => at + 1) }

fn fair_mistakes(beats: [Int], strays: [Int] = []) -> List<Int> {
  numbers(mistakes(score_of(:fair, 1, beats.map(beat => 540 * beat) + strays)))
}

test "each phrase with a missed note or a stray is taken once, in the tune's order" {
  expect fair_mistakes(fair_owed) == []
  expect fair_mistakes([]) == [4, 7, 10]
  expect fair_mistakes([26, 30, 50, 76, 78]) == [7]
  expect fair_mistakes([87, 26, 26, 27, 50, 53, 76, 78, 0]) == [1, 4, 11]
}

test "a stray belongs to the phrase of its nearest beat" {
  expect fair_mistakes(fair_owed, strays: [540 * 32 - 270]) == [5]
  expect fair_mistakes(fair_owed, strays: [540 * 32 - 271]) == [4]
  expect fair_mistakes(fair_owed, strays: [-270]) == [1]
  expect fair_mistakes(fair_owed, strays: [-271, 540 * 88 - 270]) == []
}

test "a drill has its score's timing, and doesn't take a note that relaxed timing earned" {
  times = fair_owed.map(beat => 540 * beat + if beat == 50 { 325 } else { 324 })
  relaxed = Drill(score_of(:fair, 1, times, :relaxed), :fair)
  expect relaxed.timing == :relaxed and numbers(relaxed.phrases) == [7]
  strict = Drill(score_of(:fair, 1, times, :strict), :fair)
  expect strict.timing == :strict and numbers(strict.phrases) == [4, 7, 10]
}

test "a lead-up is the source, after a demonstration if the phrase owes by a new pattern" {
  tune = composer.compose(:fair, 1)
  (number, first, later): (Size, List<Int>, List<Int>) = each(
    (5, [], []),
    (2, [1], [1]),
    (11, [1], [1]),
    (4, [2, 3], [3]),
    (7, [1, 2, 6], [6]),
    (10, [2, 3, 9], [9]),
  )
  expect numbers(lead_up(tune, number - 1, false)) == first
  expect numbers(lead_up(tune, number - 1, true)) == later
}

// A `sloppy` run has every note, and a stray in its lead-up. A `silent` one has no presses.
type Step = clean | sloppy | silent | skip

fn take_step(edit drill: Drill, step: Step) {
  if step == :skip { return drill.skip() }
  passage = drill.next_run() else panic("the drill is over")
  var run = Attempt(passage, drill.timing)
  if step == :sloppy { run.press(0) }
  if step != :silent {
    for beat in passage.owed_beats() { run.press(beat * passage.beat_length) }
  }

  drill.finish(run)
}

fn offer(drill: Drill) -> Text {
  run = drill.next_run() else return "over"
  "{numbers(run.phrases).map(number => "{number}").join(" ")} at {run.beat_length}"
}

// The run that's offered before the steps, and after each.
fn offers(level: Level, steps: [Step]) -> List<Text> {
  var drill = Drill(score_of(level, 1, []), level)
  var offered = [offer(drill)].list()
  for step in steps {
    take_step(edit drill, step)
    offered.push(offer(drill))
  }

  offered
}

test "played cleanly, each phrase has a slow run and then one at full speed" {
  expect offers(:fair, List.filled(6, Step.clean)) == [
    "2 3 4 at 810", "3 4 at 540", "1 2 6 7 at 810", "6 7 at 540", "9 10 at 810", "9 10 at 540",
    "over",
  ]
  expect offers(:midnight, List.filled(8, Step.clean)) == [
    "1 2 5 7 at 720", "5 7 at 480", "6 8 at 720", "6 8 at 480",
    "2 3 9 11 at 720", "9 11 at 480", "3 4 10 12 at 720", "10 12 at 480",
    "over",
  ]
}

test "after a run that isn't clean the next is slow, and needs no demonstration" {
  expect offers(:fair, [:silent, :clean, :sloppy, :clean, :silent])
    == ["2 3 4 at 810", "3 4 at 810", "3 4 at 540", "3 4 at 810", "3 4 at 540", "3 4 at 810"]
}

test "a skip passes on neither its phrase's speed nor a demonstration that wasn't played" {
  expect offers(:fair, [:clean, :skip, :skip, :skip])
    == ["2 3 4 at 810", "3 4 at 540", "1 2 6 7 at 810", "9 10 at 810", "over"]
  expect offers(:fair, [:skip, :skip]) == ["2 3 4 at 810", "1 2 6 7 at 810", "2 3 9 10 at 810"]
}

test "a run that owes nothing doesn't count as a demonstration, even if it plays one" {
  var drill = Drill(score_of(:fair, 1, [540 * 11, 540 * 26, 540 * 30]), :fair)
  for _ in 0..2 { take_step(edit drill, :silent) }
  expect drill.fates == [:learned] and offer(drill) == "1 2 6 7 at 810"
}

// The rules again, from the ticket's words and without the drill's code.
data Model {
  tune: Tune,
  full_beat: Int,
  to_do: List<Size>,
  fates: List<Fate> = [],
  owed_by: List<Pattern> = [],
  is_slow: Bool = true,
}

fn Model.owes(self) -> Bool { @tune.phrases[@to_do[0]].melody.notes.has(some(@tune.bell)) }

fn Model.offer(self) -> Text {
  at = @to_do.first() else return "over"
  var phrases = List<Int>()
  if @tune.phrases[at].link is some(link) {
    if @owes() and not @owed_by.has(link.pattern) {
      shown = @tune.demonstration(link.pattern) else panic("the score names one")
      phrases += [(@tune.phrases[shown].link else panic("it has a source")).source, shown]
    }

    phrases.push(link.source)
  }

  phrases.push(at)
  var text = ""
  for order, phrase in phrases {
    if phrases.get(order + 1) != phrase { text.add("{phrase + 1} ") }
  }

  "{text}at {if @is_slow { @full_beat + @full_beat / 2 } else { @full_beat }}"
}

fn Model.take_step(edit self, step: Step) {
  is_clean_run = step == :clean or (step == :silent and not @owes())
  if step != :skip and @owes() and @tune.phrases[@to_do[0]].link is some(link) {
    @owed_by.push(link.pattern)
  }

  if step == :skip or (is_clean_run and not @is_slow) {
    @fates.push(if step == :skip { :skipped } else { :learned })
    _ = @to_do.remove(0)
  }

  @is_slow = not (@is_slow and is_clean_run)
}

test "a drill of any tune agrees with a plain model" (
  level: Level,
  seed: u8,
  rung: List<u8>,
  steps: List<Step>,
) {
  tune = composer.compose(level, seed)
  beats = rung.map(beat => Int(beat) % tune.beat_count())
  var model = Model { tune, full_beat: level.beat_length, to_do: [] }
  for beat in 0..tune.beat_count() {
    is_right = beats.count(it => it == beat) == if tune.is_owed(beat) { 1 } else { 0 }
    if not is_right and not model.to_do.has(Size(beat / 8)) { model.to_do.push(Size(beat / 8)) }
  }

  var drill = Drill(score_of(level, seed, beats.map(beat => beat * level.beat_length)), level)
  expect drill.phrases == model.to_do and offer(drill) == model.offer()
  for step in steps {
    if model.to_do.is_empty() { break }
    take_step(edit drill, step)
    model.take_step(step)
    expect offer(drill) == model.offer() and drill.fates == model.fates
  }
}
