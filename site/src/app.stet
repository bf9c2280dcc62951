import ./address
import ./sound/handbell
import ./sound/playback
import ./sound/speaker { Speaker, WebSpeaker }
import ./views/game { Game }
import ./views/home { Home }

with Speaker = WebSpeaker {}

// The page makes sound in just two ways: the choir plays a beat, or the player rings their bell.
claim never uses Speaker.schedule except [playback.send_beat]
claim never uses Speaker.play_now except [handbell.ring]

view Page() {
  if address.current_piece() is some(piece) {
    <Game piece={piece} key="{piece.level.name} {piece.seed}"/>
  } else {
    <Home/>
  }
}
