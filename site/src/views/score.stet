// The sheet music that the player never had.
import ../rules/attempt { Attempt }
import ../rules/pitch
import ./links { Links }
import ./staff { Staff }
import ./words

pub view Score(title: Str, attempt: Attempt) {
  <article class="sheet">
    <header>
      <h3>{title}</h3>
      <p class="legend">
        <span><i class="key-rung"></i>"Your {pitch.letter(attempt.tune.bell)}, rung"</span>
        <span><i class="key-missed"></i>"Missed"</span>
        <span><b class="key-press">"▲"</b>"When you rang"</span>
        <span><b class="key-stray">"✕"</b>"A stray ring"</span>
        <span><b class="key-source"></b>"The shape it came from"</span>
      </p>
    </header>
    <div class="phrases">
      <Links tune={attempt.tune}/>
      <ol>
        for at in 0..attempt.tune.phrases.size {
          <Row attempt={attempt} at={at}/>
        }
      </ol>
    </div>
  </article>
}

view Row(attempt: Attempt, at: Int) {
  link = attempt.tune.phrases[at].link

  <li class={if link is some(found) { "by-{found.pattern.name}" } else { "theme" }}>
    <span class="numeral">"{at + 1}"</span>
    <div class="caption">
      <strong>{words.origin(attempt.tune, at)}</strong>
      <small>{words.role(attempt.tune, at)}</small>
    </div>
    <div class="staff"><Staff attempt={attempt} at={at}/></div>
  </li>
}
