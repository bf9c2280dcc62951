// How the page puts the rules' values into words.
import ../rules/melody { Pattern }
import ../rules/tune { Tune }

table manner(pattern: Pattern) -> Str {
  :repeat => " again"
  :climb  => ", a step higher"
  :leap   => ", two steps higher"
  :flip   => ", upside down"
}

// What the conductor says as a phrase begins. It never tells whether the phrase needs the player.
pub fn call(tune: Tune, at: Int) -> Text {
  link = tune.phrases[at].link else return "A new theme. Remember it."
  source = if link.source == at - 1 { "The same" } else { "Phrase {link.source + 1}" }
  "{source}{manner(link.pattern)}."
}
