import ./sound/handbell
import ./sound/speaker { Speaker, WebSpeaker }
import ./views/bell_button { BellButton }
import ./views/stage { Stage }

with Speaker = WebSpeaker {}

view Page() {
  <main class="dark">
    <h1>"The Missing Handbell"</h1>
    <Stage missing={6} ringing={[]}>""</Stage>
    <BellButton label="Try your bell" on.ring={handbell.ring(6)}/>
  </main>
}
