// The sheet music that the player never had.
import icons { Icon }
import ../rules/attempt { Attempt }
import ../rules/choir
import ../rules/melody { beats_per_phrase }
import ../rules/pitch { Pitch }
import ../sound/playback { playback }
import ./links { Links }
import ./staff { Staff }
import ./words

pub view Score(title: Str, attempt: Attempt, music: playback) {
  live sounding_phrase = music.tune_beat.map(beat => beat / beats_per_phrase)

  task turn_pages {
    restart on @sounding_phrase

    if @sounding_phrase is some(at) { Window.scroll_into_view("phrase-{at}") }
  }

  <article class="sheet">
    <header>
      <h3>{title}</h3>
      <Legend bell={attempt.passage.tune.bell}/>
    </header>
    <div class="phrases">
      <Links tune={attempt.passage.tune}/>
      <ol>
        for at in 0..attempt.passage.tune.phrases.size {
          <PlayableRow attempt={attempt} at={at} music={music}/>
        }
      </ol>
    </div>
  </article>
}

// Just the phrases of one run of a drill. The one that was drilled was played last, but it comes
// first here, so that it's in view.
pub view RunScore(run: Attempt) {
  drilled = Size(run.passage.phrases.size - 1)

  <article class="sheet run">
    <h3>"Your last finished run"</h3>
    <ol class="drilled"><Row attempt={run} order={drilled} now={none}></Row></ol>
    <Legend bell={run.passage.tune.bell}/>
    if drilled > 0 {
      <h4>"What led up to it"</h4>
      <ol class="lead-up">
        for order in 0..drilled { <Row attempt={run} order={order} now={none}></Row> }
      </ol>
    }
  </article>
}

view Legend(bell: Pitch) {
  <p class="legend">
    <span><i class="key-rung"></i>"Your {pitch.name(bell)}, rung"</span>
    <span><i class="key-missed"></i>"Missed"</span>
    <span><b class="key-press">"▲"</b>"When you rang"</span>
    <span><b class="key-stray">"✕"</b>"A stray ring"</span>
    <span><b class="key-source"></b>"The shape it came from"</span>
  </p>
}

view PlayableRow(attempt: Attempt, at: Size, music: playback) {
  live passage = choir.with_source(attempt.passage.tune, attempt.passage.beat_length, at)
  live is_playing = music.passage == @passage
  live now = if music.tune_beat is some(beat) and beat / beats_per_phrase == at {
    some(beat % beats_per_phrase)
  } else {
    none
  }

  <Row attempt={attempt} order={at} now={@now}>
    <button
      aria-label={words.invitation(@passage)}
      data-tip={words.invitation(@passage)}
      aria-pressed={@is_playing}
      on.click={music.toggle(@passage)}
    >
      <Icon name={if @is_playing { icons.square } else { icons.play }}/>
    </button>
  </Row>
}

view Row(attempt: Attempt, order: Size, now: Int?, children: view()) {
  live at = attempt.passage.phrases[order]
  live link = attempt.passage.tune.phrases[@at].link

  <li
    id="phrase-{order}"
    class={if @link is some(link) { "by-{link.pattern.name}" } else { "theme" }}
  >
    <span class="numeral">"{@at + 1}"</span>
    <div class="caption">
      <strong>{words.origin(attempt.passage.tune, @at)}</strong>
      <small>{words.role(attempt.passage.tune, @at)}</small>
    </div>
    <div class="staff"><Staff attempt={attempt} order={order} now={now}/></div>
    children()
  </li>
}
