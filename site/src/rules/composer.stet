// Composes a tune by trial and error. The composer only proposes phrases, and the Tune decides.
import random { Rng }
import ./levels { Level, Verse }
import ./melody { Melody, Pattern }
import ./pitch { Pitch }
import ./themes
import ./tune { Link, Phrase, Tune }

// The missing bell is near the middle, so that there's room for melodies on both sides of it.
const lowest_missing = 5
const highest_missing = 8

// Each theme is the most charming of this many that suit its verse.
const auditions = 5

// The same level and seed always give the same tune.
pub fn compose(level: Level, seed: Int) -> Tune {
  // A bell's main overtone is a twelfth up, which is 11 steps, so no bell's is the player's pitch.
  claim result.bell < 11

  var rng = random.stream(seed, Int(level))
  var tune = Tune(rng.between(lowest_missing, highest_missing))
  for verse in [levels.lesson(level)] + rng.sample(levels.puzzles(level), 2) {
    tune = extended(tune, verse, edit rng)
  }

  // The tune comes home to its first theme, unless by now that could be mistaken for something
  // else.
  _ = tune.add(Phrase {
    melody: tune.phrases[0].melody,
    link: Link { source: 0, pattern: :repeat },
  })

  tune
}

fn extended(tune: Tune, verse: Verse, edit rng: Rng) -> Tune {
  loop {
    if try_verse(copy tune, verse, edit rng) is some(longer) { return longer }
  }
}

fn try_verse(take tune: Tune, verse: Verse, edit rng: Rng) -> Tune? {
  start = tune.phrases.size
  for at, step in verse {
    phrase = match step {
      :theme => Phrase { melody: find_theme(verse, at, tune.bell, edit rng) }
      :whole(source, pattern) | :gapped(source, pattern) => Phrase {
        melody: try tune.phrases[start + source].melody.varied(pattern),
        link: Link { source: start + source, pattern },
      }
    }

    if phrase.link is none and not is_new(phrase.melody, tune) { return none }
    if not tune.add(phrase) { return none }
  }

  tune
}

// The score links a theme to nothing, so it mustn't be a variation by accident.
fn is_new(melody: Melody, tune: Tune) -> Bool {
  not tune.phrases.any(
    earlier => Pattern.all.any(pattern => melody.follows(earlier.melody, pattern))
  )
}

fn find_theme(verse: Verse, at: Int, bell: Pitch, edit rng: Rng) -> Melody {
  var families = List<List<Melody>>()
  while families.size < auditions {
    for theme in themes.invent(edit rng) {
      if family(theme, verse, at, bell) is some(found) { families.push(found) }
    }
  }

  best =
    families.max_by(found => found.sum(melody => merit(melody, bell))) else panic("some were found")
  best[0]
}

// A melody, and then all that the verse makes from it if it stands at this place. This is none if
// any of those would be out of range, or would disagree with the plan about needing the bell.
fn family(melody: Melody, verse: Verse, at: Int, bell: Pitch) -> List<Melody>? {
  if melody.has(bell) != (verse[at] is :gapped(_, _)) { return none }
  var variations = List<Melody>()
  for later, step in verse {
    if step is :whole(source, pattern) | :gapped(source, pattern) and source == at {
      variations += try family(try melody.varied(pattern), verse, later, bell)
    }
  }

  [melody] + variations
}

// A phrase is more fun when it needs the player twice.
fn merit(melody: Melody, bell: Pitch) -> Int {
  themes.charm(melody) + 6 * min(melody.notes.count(note => note == bell), 2)
}

const owners: List<Text> = [
  "Miller", "Verger", "Lamplighter", "Ferryman", "Beekeeper", "Clockmaker", "Shepherd", "Weaver",
  "Magpie", "Organist", "Skater", "Gardener", "Owl",
]

const dances: List<Text> = [
  "Round", "Carol", "Fancy", "Delight", "Lullaby", "Surprise", "Air", "Farewell", "Walk", "Riddle",
  "Chime",
]

pub fn title(seed: Int) -> Text {
  "The {owners[seed.floor_mod(owners.size)]}’s {dances[seed.floor_mod(dances.size)]}"
}
