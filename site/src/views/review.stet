// What the player sees after a tune: how they did, what to do next, and the score.
import browser
import icons { Icon }
import widgets/toasts
import ../address { Piece }
import ../rules/attempt { Attempt }
import ../rules/composer
import ../rules/diary { pass_mark }
import ../rules/drill
import ../sound/playback { playback }
import ./bell_button { BellButton }
import ./score { Score }
import ./stars { StarRow }
import ./words

pub view Review(
  piece: Piece,
  is_practice: Bool,
  attempt: Attempt,
  music: playback,
  on.ring: F64,
  on.retry,
  on.drill,
) {
  live tally = attempt.tally()
  live next_level = if @tally.stars() >= pass_mark and not is_practice {
    piece.level.next()
  } else {
    none
  }

  // The focus lands here and not on a button, so that one last press of Space does no harm.
  <section class="result" tabindex="-1" autofocus>
    <p class="award"><StarRow stars={@tally.stars()}/></p>
    <h2 class="headline">{words.praise(@tally.stars())}</h2>
    <p class="tally muted">{words.summary(@tally)}</p>
    if attempt.timing == :relaxed { <p class="timing muted">"Judged with relaxed timing."</p> }
    if is_practice {
      <small class="practice muted">
        "Another go at this tune was the one for stars, so these aren’t kept."
      </small>
    }
    <div class="choices">
      if @next_level is some(level) {
        <button class="primary" on.click={address.go_to_new_tune(level)}>
          "On to {level.title}"
        </button>
      }
      <button class.primary={@next_level is none} on.click={address.go_to_new_tune(piece.level)}>
        "A new tune"
      </button>
      if not drill.mistakes(attempt).is_empty() {
        <button on.click={on.drill()}>"Drill my mistakes"</button>
      }
      <button on.click={on.retry()}>"This tune again"</button>
      <button on.click={await copy_link()}><Icon name={icons.link}/>"Copy a link"</button>
    </div>
  </section>
  <Score title={composer.title(piece.seed)} attempt={attempt} music={music}/>

  // Even now the choir leaves its gaps, so the only way to hear the tune whole is to ring along.
  <div class="desk">
    <button on.click={if music.is_playing { music.stop() } else { music.play(attempt.passage) }}>
      <Icon name={if music.is_playing { icons.square } else { icons.play }}/>
      if music.is_playing { "Stop the choir" } else { "Ring along" }
    </button>
    <BellButton label="Your bell" on.ring={on.ring(value)}/>
  </div>
}

fn copy_link() {
  if await Clipboard.write(window.location.href) {
    toasts.show("Copied. A friend who opens it gets this tune, without the score.", kind: :success)
  } else {
    toasts.show("This browser wouldn’t copy it. The address bar has the same link.", kind: :warning)
  }
}
