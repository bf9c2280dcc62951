// One tune, from the first press to its score.
import icons { Icon }
import widgets/toasts { ToastList }
import widgets/tooltips { Tooltips }
import ../address { Piece }
import ../rules/attempt { Attempt, Stars }
import ../rules/choir
import ../rules/composer
import ../rules/diary { Entry, Go }
import ../saved
import ../sound/handbell
import ../sound/playback { playback }
import ./concert { Concert }
import ./drilling { Drilling }
import ./keys
import ./review { Review }

// A tune that has `begun` but isn't playing was interrupted. One that's `finished` has its stars,
// though its closing chord is still sounding.
type Phase = waiting | begun | finished | revealed | drilling

pub view Game(piece: Piece) {
  live tune = composer.compose(piece.level, piece.seed)
  live music = playback(on.finish: keep_stars(), on.stop: end_go(value))
  var phase = Phase.waiting
  var go = Go.undecided
  var attempt = Attempt(choir.whole(@tune, piece.level.beat_length), saved.timing)

  fn begin() {
    @attempt = Attempt(choir.whole(@tune, piece.level.beat_length), saved.timing)
    @phase = :begun
    @go = :undecided
    @music.play(@attempt.passage)
  }

  fn record_go(stars: Stars) {
    @go = saved.record(Entry { level: piece.level, seed: piece.seed, stars }, @go)
  }

  fn keep_stars() {
    if @phase != :begun { return }
    @phase = :finished
    record_go(@attempt.tally().stars())
  }

  // Once its last note is due, whatever stops a tune finishes it.
  fn end_go(reached: Int?) {
    if reached is some(time) and time >= @attempt.passage.last_note_time() { keep_stars() }
    if @phase == :finished { @phase = :revealed }
  }

  // Leaving this screen silences the choir with no call of `on.stop`.
  task end_go_on_leaving {
    on_exit(() => end_go(@music.time_reached()))
    await until false
  }

  fn retry() {
    @music.stop()
    @phase = :waiting
  }

  fn drill() {
    @music.stop()
    @phase = :drilling
  }

  fn ring(page_time: F64) {
    handbell.ring(@tune.bell)
    if @phase == :revealed { return }
    if not @music.is_playing { return begin() }
    if @music.time_of(page_time) is some(time) { @attempt.press(time) }
    if @go == :undecided and not @attempt.presses.is_empty() { record_go(0) }
  }

  fn press_key(event: KeyEvent) {
    if keys.rings_bell(event) { ring(event.time_stamp) }
  }

  if @phase == :drilling {
    <Drilling piece={piece} score={@attempt} on.back={@phase = :revealed} on.retry={retry()}>
      <Heading piece={piece}/>
    </Drilling>
    return
  }

  <main
    class="dark"
    class.staged={@phase != :revealed}
    on.keydown={if @music.is_playing or @phase != :revealed { press_key(event) }}
  >
    <Heading piece={piece}/>
    if saved.has_failed and (@phase == :revealed or not @music.is_playing) {
      <p role="alert">"Your last go couldn’t be saved on this device."</p>
    }
    if @phase == :revealed {
      <Review
        piece={piece}
        is_practice={@go == :practice}
        attempt={@attempt}
        music={@music}
        on.ring={ring(value)}
        on.retry={retry()}
        on.drill={drill()}
      />
    } else {
      <Concert
        level={piece.level}
        attempt={@attempt}
        music={@music}
        was_stopped={@phase == :begun}
        is_next_go_practice={saved.results.has(piece.level, piece.seed)}
        on.ring={ring(value)}
      />
    }
    <Tooltips/>
    <ToastList/>
  </main>
}

view Heading(piece: Piece) {
  <header>
    <a href="/" class="button"><Icon name={icons.arrow_left}/>"Levels"</a>
    <hgroup>
      <h1>{composer.title(piece.seed)}</h1>
      <p class="muted">"{piece.level.title}, tune {piece.seed}"</p>
    </hgroup>
  </header>
}
