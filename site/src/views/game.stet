// One tune, from the first press to its score.
import icons { Icon }
import widgets/toasts { ToastList }
import widgets/tooltips { Tooltips }
import ../address { Piece }
import ../rules/attempt { Stars }
import ../rules/choir
import ../rules/composer
import ../rules/diary { Entry, Go }
import ../saved
import ../sound/playback { playback }
import ./concert { Concert }
import ./drilling { Drilling }
import ./keys
import ./performance { performance }
import ./review { Review }

pub view Game(piece: Piece) {
  live tune = composer.compose(piece.level, piece.seed)
  live recital = performance(
    @tune.bell,
    on.cue: begin(),
    on.count: if @go == :undecided { record_go(0) },
    on.finish: record_go(value.tally().stars()),
  )

  // This plays whatever is asked for on the score, where nothing is judged.
  live encore = playback()
  live score = @recital.completed
  var go = Go.undecided
  var is_drilling = false

  fn begin() {
    if @score is not none { return }
    @go = :undecided
    @recital.begin(choir.whole(@tune, piece.level.beat_length), saved.timing)
  }

  fn record_go(stars: Stars) {
    @go = saved.record(Entry { level: piece.level, seed: piece.seed, stars }, @go)
  }

  fn retry() {
    @encore.stop()
    @recital.forget()
    @is_drilling = false
  }

  fn drill() {
    @encore.stop()
    @is_drilling = true
  }

  // On a silent score, Space presses the button that has the focus, and doesn't ring.
  fn press_key(event: KeyEvent) {
    if @score is not none and not @encore.is_playing { return }
    if keys.rings_bell(event) { @recital.ring(event.time_stamp) }
  }

  if @is_drilling and @score is some(score) {
    <Drilling piece={piece} score={score} on.back={@is_drilling = false} on.retry={retry()}>
      <Heading piece={piece}/>
    </Drilling>
    return
  }

  <main class="dark tune" class.staged={@score is none} on.keydown={press_key(event)}>
    <Heading piece={piece}/>
    if saved.has_failed and not @recital.music.is_playing {
      <p role="alert">"Your last go couldn’t be saved on this device."</p>
    }
    if @score is some(score) {
      <Review
        piece={piece}
        is_practice={@go == :practice}
        attempt={score}
        music={@encore}
        on.ring={@recital.ring(value)}
        on.retry={retry()}
        on.drill={drill()}
      />
    } else {
      <Concert
        level={piece.level}
        bell={@tune.bell}
        recital={@recital}
        is_next_go_practice={saved.results.has(piece.level, piece.seed)}
      />
    }
    <Tooltips/>
    <ToastList/>
  </main>
}

view Heading(piece: Piece) {
  <header>
    <a href="/" class="button"><Icon name={icons.arrow_left}/>"Levels"</a>
    <hgroup>
      <h1>{composer.title(piece.seed)}</h1>
      <p class="muted">"{piece.level.title}, tune {piece.seed}"</p>
    </hgroup>
  </header>
}
