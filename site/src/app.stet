import ./sound/speaker { Speaker, WebSpeaker }
import ./views/home { Home }

with Speaker = WebSpeaker {}

view Page() { <Home/> }
