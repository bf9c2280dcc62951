import ./address
import ./sound/speaker { Speaker, WebSpeaker }
import ./views/game { Game }
import ./views/home { Home }

with Speaker = WebSpeaker {}

view Page() {
  if address.current_piece() is some(piece) {
    <Game piece={piece} key="{piece.level.name} {piece.seed}"/>
  } else {
    <Home/>
  }
}
