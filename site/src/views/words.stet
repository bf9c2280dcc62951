// How the page puts the rules' values into words.
import ../rules/attempt { Attempt, Stars, Tally, Verdict }
import ../rules/choir { Passage }
import ../rules/drill { Drill, Speed }
import ../rules/melody { Pattern, beats_per_phrase }
import ../rules/pitch
import ../rules/tune { Tune }

table manner(pattern: Pattern) -> Str {
  :repeat => " again"
  :climb  => ", a step higher"
  :leap   => ", two steps higher"
  :flip   => ", upside down"
}

table noun(pattern: Pattern) -> Str {
  :repeat => "a repeat"
  :climb  => "a climb of one step"
  :leap   => "a climb of two steps"
  :flip   => "a turn upside down"
}

pub fn any_of(patterns: [Pattern]) -> Text {
  var text = ""
  for at, pattern in patterns {
    if at > 0 {
      text.add(if at == patterns.size - 1 { " or " } else { ", " })
    }

    text.add(noun(pattern))
  }

  text
}

// What the conductor says as a phrase begins. It never tells whether the phrase needs the player.
pub fn call(tune: Tune, at: Int) -> Text {
  link = tune.phrases[at].link else return "A new theme. Remember it."
  if link.source == at - 1 { "The same{manner(link.pattern)}." } else { "{origin(tune, at)}." }
}

// A run plays phrases out of their order, so its calls give their numbers.
pub fn numbered_call(tune: Tune, at: Int) -> Text {
  "Phrase {at + 1}: {origin(tune, at).lower_ascii()}."
}

pub fn origin(tune: Tune, at: Int) -> Text {
  link = tune.phrases[at].link else return "A new theme"
  "Phrase {link.source + 1}{manner(link.pattern)}"
}

// What a phrase asked of the player, or taught them.
pub fn role(tune: Tune, at: Int) -> Text {
  phrase = tune.phrases[at]
  link = phrase.link else return "Heard in full."
  shown = tune.demonstration(link.pattern)
  if phrase.melody.has(tune.bell) {
    lesson = shown else panic("a pattern is demonstrated before it owes a note")
    return "Needs your bell. Phrase {lesson + 1} showed the pattern."
  }

  // A repeat can never owe a note, so there's nothing to learn from one.
  if shown == at and link.pattern != :repeat {
    "Heard in full, and shows the pattern."
  } else {
    "Heard in full."
  }
}

pub fn invitation(passage: Passage) -> Text {
  "Hear phrase {passage.phrases.map(at => "{at + 1}").join(", then ")}"
}

pub table verdict(given: Verdict) -> Str {
  :rung        => "rung"
  :early       => "early"
  :late        => "late"
  :twice       => "twice"
  :on_a_rest   => "a rest"
  :over_a_note => "not yours"
}

pub table praise(stars: Stars) -> Str {
  3    => "Nobody would know a ringer was missing."
  2    => "Very nearly seamless."
  1    => "The tune held together."
  else => "Here’s where your bell belonged."
}

pub fn summary(tally: Tally) -> Text {
  strays = if tally.strays == 0 {
    "no stray rings"
  } else {
    tally.strays.with_noun("stray ring", "stray rings")
  }

  "You rang {tally.rung} of your {tally.owed} notes, with {strays}."
}

table pace(speed: Speed) -> Str {
  :slow => "slowly"
  :full => "at full speed"
}

pub fn result(run: Attempt) -> Text {
  if drill.is_clean(run) { return "Your last finished run was clean." }
  tally = run.tally()
  missed = (tally.owed - tally.rung).with_noun("missed note", "missed notes")
  "Your last finished run had {missed} and {tally.strays.with_noun("stray", "strays")}."
}

// The run that's next, or else how the whole drill went.
pub fn prospect(drill: Drill) -> Text {
  if drill.current() is some(at) { return "Phrase {at + 1}, {pace(drill.speed())}" }
  learned = drill.fates.count(fate => fate == :learned)
  phrases = drill.phrases.size.with_noun("phrase", "phrases")
  "You learned {learned} of {phrases} in {drill.runs.size.with_noun("run", "runs")}."
}

// A phrase's notes, for someone who can't see its staff.
pub fn spelled(attempt: Attempt, order: Int) -> Text {
  List
    .filled_by(beats_per_phrase, place => {
      beat = order * beats_per_phrase + place
      name = pitch.name(attempt.passage.note_on(beat) else return "rest")
      if not attempt.passage.is_owed(beat) { return name }
      if attempt.is_rung(beat) { "your {name} (rung)" } else { "your {name} (missed)" }
    })
    .join(", ")
}
