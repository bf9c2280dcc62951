// The choir waits for the player, and then for their sound.
import test_tabs { css, open_tab, wait }
import ./helpers { SilentSpeaker, fair }
import ./rules/choir { Sound }
import ./sound/speaker { Speaker }

with test_tabs, Speaker = SilentSpeaker {}

test "the choir waits for the player's first ring" {
  tab = open_tab(fair.address)
  wait(10s)
  expect tab.is_visible("Tonight you have the B bell.") and tab.is_focused("Ring to begin")
  expect tab.texts(css(".place.yours")) == ["B"]
  expect Speaker.schedule.calls.is_empty()
}

// A phone allows no sound for as long as the finger that began the tune is held down.
data BlockedSpeaker {}

BlockedSpeaker is Speaker {
  fn wake(self) {}
  fn latency(self) -> F64? { none }
  fn schedule(self, _sound: Sound, _time: F64) {}
  fn play_now(self, _sound: Sound) {}
  fn hush(self) {}
}

test "the choir says that it's waiting for the sound, and can be stopped meanwhile"
    with Speaker = BlockedSpeaker {} {
  tab = open_tab(fair.address)
  tab.set_frame_rate(2)
  tab.press("space")
  wait(500ms)
  expect tab.is_visible("Bells up…")
  wait(70s)
  expect tab.is_visible("Waiting for your sound…") and Speaker.schedule.calls.is_empty()
  tab.press("escape")
  expect tab.is_visible("The choir has stopped.")
}
