// Arcs in the score's margin, from each phrase to those that were made from it.
import ../rules/tune { Tune }

// The score's rows are all the same height, so this is stretched to fit them.
const row_height = 100
const width = 100

pub view Links(tune: Tune) {
  <svg
    viewBox="0 0 {width} {row_height * tune.phrases.size}"
    preserveAspectRatio="none"
    aria-hidden="true"
  >
    for at, phrase in tune.phrases key at {
      link = phrase.link else continue
      <path class="arc by-{link.pattern.name}" d={arc(link.source, at)}/>
    }
  </svg>
}

// A longer arc swings further out, so that it clears the ones inside it.
fn arc(from: Int, to: Int) -> Text {
  top = row_height * from + row_height / 2
  bottom = row_height * to + row_height / 2
  left = max(-25, 65 - 22 * (to - from))
  "M{width} {top}C{left} {top} {left} {bottom} {width} {bottom}"
}
