// A drill of the phrases that the player got wrong, each in short runs until it's learned.
import ./attempt { Attempt }
import ./melody { Pattern, beats_per_phrase }
import ./tune { Tune }

// The phrases that had a missed note or a stray, by their places in the attempt's passage.
pub fn mistakes(score: Attempt) -> List<Size> {
  // Each is taken once, in the order that they were played.
  claim every later, order in result {
    order < score.passage.phrases.size and every earlier in result[..later] { earlier < order }
  }

  claim every order in 0..score.passage.phrases.size {
    result.has(Size(order))
      == any beat in order * beats_per_phrase..(order + 1) * beats_per_phrase {
        (score.passage.is_owed(beat) and not score.is_rung(beat))
          or any press in score.presses { press.beat == beat and press.verdict != :rung }
      }
  }

  var orders = List<Size>()
  for order in 0..score.passage.phrases.size {
    if has_mistake(score, Size(order)) { orders.push(Size(order)) }
  }

  orders
}

fn has_mistake(score: Attempt, order: Size) -> Bool {
  for beat in order * beats_per_phrase..(order + 1) * beats_per_phrase {
    if score.passage.is_owed(beat) and not score.is_rung(beat) { return true }
    if score.presses.any(press => press.beat == beat and press.verdict != :rung) { return true }
  }

  false
}

// The pattern by which a phrase owes its notes, or none if it owes nothing.
fn owing_pattern(tune: Tune, at: Size) -> Pattern? {
  if tune.phrases[at].melody.has(tune.bell) { tune.phrases[at].link?.pattern } else { none }
}

// The phrases that lead up to the one at `at`. `is_known` says that the player has already been
// shown the pattern that it owes by.
fn lead_up(tune: Tune, at: Size, is_known: Bool) -> List<Size> {
  link = tune.phrases[at].link else return []
  if is_known or owing_pattern(tune, at) is none { return [link.source] }
  shown = Size(tune.demonstration(link.pattern) else panic("a pattern is shown before it owes"))
  lesson = tune.phrases[shown].link else panic("a demonstration has a source")
  if shown == link.source { [lesson.source, shown] } else { [lesson.source, shown, link.source] }
}
