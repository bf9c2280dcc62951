// What the player sees after a tune: how they did, what to do next, and the score.
import ../address { Piece }
import ../rules/attempt { Attempt }
import ../rules/composer
import ./score { Score }
import ./stars { StarRow }
import ./words

pub view Review(piece: Piece, attempt: Attempt, on.retry) {
  live tally = attempt.tally()

  // The focus lands here and not on a button, so that one last press of Space does no harm.
  <section class="result" tabindex="-1" autofocus>
    <p class="award"><StarRow stars={@tally.stars()}/></p>
    <h2>{words.praise(@tally.stars())}</h2>
    <p class="tally muted">{words.summary(@tally)}</p>
    <div class="choices">
      <button class="primary" on.click={address.go_to_new_tune(piece.level)}>"A new tune"</button>
      <button on.click={on.retry()}>"This tune again"</button>
    </div>
  </section>
  <Score title={composer.title(piece.seed)} attempt={attempt}/>
}
