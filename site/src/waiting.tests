// The choir waits for the player, and then for their sound.
import test_tabs { css, open_tab, wait }
import ./helpers { SilentSpeaker, drill_after, fair }
import ./rules/choir { Sound }
import ./sound/speaker { Speaker }

with test_tabs, Speaker = SilentSpeaker {}

test "the choir waits for the player's first ring" {
  tab = open_tab(fair.address)
  wait(10s)
  expect tab.is_visible("Tonight you have the B bell.") and tab.is_focused("Ring to begin")
  expect tab.texts(css(".place.yours")) == ["B"]
  expect Speaker.schedule.calls.is_empty()
}

// While this isn't playing it won't start, as on a phone while the finger is still on the bell.
shared type FickleSpeaker { is_playing: Bool }

FickleSpeaker is Speaker {
  fn wake(self) {}

  fn measure_latency(self) -> F64? {
    if @is_playing { 0.0 } else { none }
  }

  fn schedule(self, _sound: Sound, _time: F64) {}
  fn play_now(self, _sound: Sound) {}
  fn hush(self) {}
}

test "the choir says that it's waiting for the sound, and can be stopped meanwhile"
    with Speaker = FickleSpeaker { is_playing: false } {
  tab = open_tab(fair.address)
  tab.set_frame_rate(2)
  tab.press("space")
  wait(500ms)
  expect tab.is_visible("Bells up…")
  wait(70s)
  expect tab.is_visible("Waiting for your sound…") and Speaker.schedule.calls.is_empty()
  tab.press("escape")
  expect tab.is_visible("The choir has stopped.")
}

test "a run waits for the sound too, and doesn't count if it's stopped meanwhile"
    with Speaker = FickleSpeaker { is_playing: true } {
  tab = drill_after([])
  Speaker.is_playing = false
  tab.set_frame_rate(10)
  tab.press("space")
  wait(500ms)
  expect tab.texts(css("h2")) == ["Bells up…"]
  wait(1500ms)
  expect tab.texts(css("h2")) == ["Waiting for your sound…"]
  tab.press("escape")
  expect tab.is_visible("The choir has stopped. An unfinished run doesn’t count.")
  expect tab.texts(css("h2")) == ["Phrase 4, slowly"]
}
