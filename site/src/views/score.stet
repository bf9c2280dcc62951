// The sheet music that the player never had.
import icons { Icon }
import ../rules/attempt { Attempt }
import ../rules/choir
import ../rules/melody { beats_per_phrase }
import ../rules/pitch
import ../sound/playback { playback }
import ./links { Links }
import ./staff { Staff }
import ./words

pub view Score(title: Str, attempt: Attempt, music: playback) {
  live sounding_phrase = music.tune_beat.map(beat => beat / beats_per_phrase)

  task turn_pages {
    restart on @sounding_phrase

    if @sounding_phrase is some(at) { Window.scroll_into_view("phrase-{at}") }
  }

  <article class="sheet">
    <header>
      <h3>{title}</h3>
      <p class="legend">
        <span><i class="key-rung"></i>"Your {pitch.name(attempt.passage.tune.bell)}, rung"</span>
        <span><i class="key-missed"></i>"Missed"</span>
        <span><b class="key-press">"▲"</b>"When you rang"</span>
        <span><b class="key-stray">"✕"</b>"A stray ring"</span>
        <span><b class="key-source"></b>"The shape it came from"</span>
      </p>
    </header>
    <div class="phrases">
      <Links tune={attempt.passage.tune}/>
      <ol>
        for at in 0..attempt.passage.tune.phrases.size {
          <Row attempt={attempt} at={at} music={music}/>
        }
      </ol>
    </div>
  </article>
}

view Row(attempt: Attempt, at: Size, music: playback) {
  live link = attempt.passage.tune.phrases[at].link
  live passage = choir.with_source(attempt.passage.tune, attempt.passage.beat_length, at)
  live is_playing = music.passage == @passage
  live now = if music.tune_beat is some(beat) and beat / beats_per_phrase == at {
    some(beat % beats_per_phrase)
  } else {
    none
  }

  <li id="phrase-{at}" class={if @link is some(link) { "by-{link.pattern.name}" } else { "theme" }}>
    <span class="numeral">"{at + 1}"</span>
    <div class="caption">
      <strong>{words.origin(attempt.passage.tune, at)}</strong>
      <small>{words.role(attempt.passage.tune, at)}</small>
    </div>
    <div class="staff"><Staff attempt={attempt} order={at} now={@now}/></div>
    <button
      aria-label={words.invitation(@passage)}
      data-tip={words.invitation(@passage)}
      aria-pressed={@is_playing}
      on.click={music.toggle(@passage)}
    >
      <Icon name={if @is_playing { icons.square } else { icons.play }}/>
    </button>
  </li>
}
