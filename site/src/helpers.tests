import ./rules/choir { Sound }
import ./sound/speaker { Speaker }

// This makes no sound. A test hears what the page played by looking at the port's calls.
pub data SilentSpeaker {}

pub SilentSpeaker is Speaker {
  fn wake(self) {}
  fn schedule(self, _sound: Sound, _time: F64) {}
  fn play_now(self, _sound: Sound) {}
  fn hush(self) {}
}

// Each bell that the choir has been given to ring, and how many milliseconds after the first.
pub fn choir_bells(calls: [(Sound, F64)]) -> List<(Int, Int)> {
  bells = calls.filter_map(((sound, time)) => if sound is :bell(pitch) {
    (Int(pitch), time)
  } else {
    none
  })

  bells.map(
    ((pitch, time)) => (pitch, (time - bells[0].1).round().to_int() else panic("it's finite"))
  )
}
