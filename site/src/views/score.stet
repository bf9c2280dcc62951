// The sheet music that the player never had.
import ../rules/attempt { Attempt }
import ../rules/pitch
import ./staff { Staff }

pub view Score(title: Str, attempt: Attempt) {
  <article class="sheet">
    <header>
      <h3>{title}</h3>
      <p class="legend">
        <span><i class="key-rung"></i>"Your {pitch.letter(attempt.tune.bell)}, rung"</span>
        <span><i class="key-missed"></i>"Missed"</span>
        <span><b class="key-press">"▲"</b>"When you rang"</span>
        <span><b class="key-stray">"✕"</b>"A stray ring"</span>
      </p>
    </header>
    <div class="phrases">
      <ol>
        for at in 0..attempt.tune.phrases.size {
          <li><Staff attempt={attempt} at={at}/></li>
        }
      </ol>
    </div>
  </article>
}
