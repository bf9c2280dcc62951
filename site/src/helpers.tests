import ./rules/choir { Sound }
import ./sound/speaker { Speaker }

// This makes no sound. A test hears what the page played by looking at the port's calls.
pub data SilentSpeaker {}

pub SilentSpeaker is Speaker {
  fn wake(self) {}
  fn schedule(self, _sound: Sound, _time: F64) {}
  fn play_now(self, _sound: Sound) {}
  fn hush(self) {}
}
