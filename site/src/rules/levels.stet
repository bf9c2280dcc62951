// The six levels, and the plans that their tunes are composed to.
import json { Json }
import ./choir { BeatLength }
import ./melody { Pattern }

// With `has_calls`, the conductor says where each phrase comes from. With `has_lights`, each note
// leaves a light in the air for a while.
pub table Level | title: Str          | beat_length: BeatLength | has_calls: Bool | has_lights: Bool {
  rehearsal     | "First Rehearsal"   | 600                     | true            | true
  mirror        | "The Looking Glass" | 600                     | true            | true
  fair          | "The Village Fair"  | 540                     | true            | true
  belfry        | "The Belfry Stairs" | 500                     | true            | true
  evensong      | "Evensong"          | 520                     | false           | true
  midnight      | "Midnight Concert"  | 480                     | false           | false
}

Level is Json

pub fn Level.next(self) -> Level? { Level.all.get(Int(self) + 1) }

pub table summary(level: Level) -> Str {
  :rehearsal => "Phrases repeat, or climb a step."
  :mirror    => "Phrases turn upside down."
  :fair      => "Climbing and turning, in one tune."
  :belfry    => "Some phrases take two steps at a time."
  :evensong  => "The conductor stops calling the patterns."
  :midnight  => "No calls, no lights, and two themes at once."
}

// One phrase of a verse. A `whole` variation leaves the missing bell alone, and a `gapped` one
// needs it. `source` is a position in the same verse.
pub type Step =
  | theme
  | whole(source: Size, pattern: Pattern)
  | gapped(source: Size, pattern: Pattern)

pub type Verse = List<Step>

// A tune opens with a verse that demonstrates every pattern that will owe a note.
pub table lesson(level: Level) -> Verse {
  :rehearsal         => [:theme, :whole(0, :repeat), :whole(1, :climb), :gapped(2, :climb)]
  :mirror            => [:theme, :whole(0, :repeat), :whole(1, :flip)]
  :fair or :evensong => [:theme, :whole(0, :flip), :whole(1, :climb), :gapped(2, :climb)]
  :belfry            => [:theme, :whole(0, :climb), :whole(1, :leap)]
  :midnight          => [:theme, :whole(0, :climb), :whole(1, :flip), :whole(2, :leap)]
}

// Two of these verses follow the lesson, so the player can't know which phrases will need them.
pub fn puzzles(level: Level) -> List<Verse> {
  match level {
    :rehearsal => [
      [:theme, :gapped(0, :climb), :theme, :gapped(2, :climb)],
      [:theme, :whole(0, :repeat), :gapped(1, :climb)],
      [:theme, :whole(0, :climb), :gapped(1, :climb)],
    ]
    :mirror => [
      [:theme, :gapped(0, :flip), :theme, :gapped(2, :flip)],
      [:theme, :whole(0, :repeat), :gapped(1, :flip)],
      [:theme, :gapped(0, :flip), :whole(0, :repeat), :gapped(2, :flip)],
    ]
    :fair | :evensong => [
      [:theme, :gapped(0, :flip), :whole(0, :repeat), :gapped(2, :climb)],
      [:theme, :whole(0, :climb), :gapped(1, :flip)],
      [:theme, :whole(0, :flip), :gapped(1, :climb)],
    ]
    :belfry => [
      [:theme, :gapped(0, :climb), :whole(0, :repeat), :gapped(2, :leap)],
      [:theme, :whole(0, :climb), :gapped(1, :leap)],
      [:theme, :gapped(0, :leap), :theme, :gapped(2, :climb)],
    ]
    :midnight => [
      [:theme, :theme, :gapped(0, :climb), :gapped(1, :climb)],
      [:theme, :theme, :gapped(0, :flip), :gapped(1, :leap)],
      [:theme, :theme, :gapped(1, :flip), :gapped(0, :climb)],
    ]
  }
}

// These come from all of a level's plans, so they give nothing away about any one tune.
pub fn owing_patterns(level: Level) -> List<Pattern> {
  steps = lesson(level) + puzzles(level).flat_map(verse => verse)
  Pattern.all.filter(pattern => steps.any(step => step is :gapped(_, used) and used == pattern))
}
