import ./choir
import ./melody { Melody, Pattern }
import ./tune { Link, Phrase, Tune }
import ./pitch { Pitch }

// Reads a melody such as "2 3 4 . 3 4 2 .", where a dot is a rest.
pub fn melody_of(text: Str) -> Melody {
  Melody { notes: text.split(' ').list().map(word => Pitch.of(try word.to_int())) }
}

pub fn theme(text: Str) -> Phrase { Phrase { melody: melody_of(text) } }

pub fn variation(text: Str, source: Size, pattern: Pattern) -> Phrase {
  Phrase { melody: melody_of(text), link: Link { source, pattern } }
}

pub fn tune_of(bell: Pitch, phrases: [Phrase]) -> Tune {
  var tune = Tune(bell)
  for phrase in phrases { expect tune.add(phrase) }
  tune
}

pub fn owed_beats(tune: Tune) -> List<Int> { choir.whole(tune, 500).owed_beats() }

// The player has bell 5, and owes beats 18 and 21. Beats 19 and 23 are real rests.
pub fn short_tune() -> Tune {
  tune_of(5, [
    theme("1 2 3 . 2 3 0 ."),
    variation("2 3 4 . 3 4 1 .", 0, :climb),
    variation("3 4 5 . 4 5 2 .", 1, :climb),
  ])
}
