// The first screen, which explains the game.
import ../address
import ../saved
import ../sound/handbell
import ../sound/playback { playback }
import ./bell_button { BellButton }
import ./keys
import ./level_list { LevelList }
import ./lights { Lights }
import ./primer { Primer }
import ./stage { Stage }

pub view Home() {
  live music = playback()

  fn press_key(event: KeyEvent) {
    if keys.rings_bell(event) { handbell.ring(primer.bell) }
  }

  <main class="dark" on.keydown={if @music.is_playing { press_key(event) }}>
    <header>
      <h1>"The Missing Handbell"</h1>
      <p class="muted">
        "One ringer hasn’t come, and you have their bell but no music. Some silences are rests, and some are yours. Hear the pattern, and ring where your note belongs."
      </p>
    </header>
    <Stage missing={primer.bell} ringing={@music.ringing}>
      if @music.passage is some(passage) { <Lights passage={passage} time={@music.time}/> }
    </Stage>
    <div class="start">
      <button class="primary" on.click={address.go_to_new_tune(saved.results.suggested_level())}>
        "Take the empty place"
      </button>
      <BellButton label="Try your bell" on.ring={handbell.ring(primer.bell)}/>
    </div>
    <section>
      <h2>"Hear how a tune is made"</h2>
      <Primer music={@music}/>
    </section>
    <section>
      <h2>"Six levels, with a new tune every time"</h2>
      <LevelList/>
    </section>
  </main>
}
