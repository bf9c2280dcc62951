// The bell in the player's hand.
import ../rules/choir { Sound }
import ../rules/pitch { Pitch }
import ./speaker { Speaker }

// The picture of the bell swings each time that this changes.
pub var times_rung = 0

pub fn ring(bell: Pitch) {
  claim Speaker.play_now.calls.map(call => call.args.sound) == [Sound.bell(bell)]

  Speaker.wake()
  Speaker.play_now(:bell(bell))
  @times_rung += 1
}
