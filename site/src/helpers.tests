import random
import test_tabs { BrowserTab, css, open_tab, wait }
import ./rules/choir { Sound }
import ./sound/speaker { Speaker }

// This makes no sound. A test hears what the page played by looking at the port's calls.
pub data SilentSpeaker {}

pub SilentSpeaker is Speaker {
  fn wake(self) {}
  fn latency(self) -> F64? { 0.0 }
  fn schedule(self, _sound: Sound, _time: F64) {}
  fn play_now(self, _sound: Sound) {}
  fn hush(self) {}
}

// Each bell that the choir has been given to ring, and how many milliseconds after the first.
pub fn choir_bells(calls: [(Sound, F64)]) -> List<(Int, Int)> {
  bells = calls.filter_map(((sound, time)) => if sound is :bell(pitch) {
    (Int(pitch), time)
  } else {
    none
  })

  bells.map(
    ((pitch, time)) => (pitch, (time - bells[0].1).round().to_int() else panic("it's finite"))
  )
}

// Most page tests play this tune, with a digit for each pitch and a dot for each rest. The player
// has bell 6, and a beat lasts 540 ms.
pub const fair_address = "/?level=fair&tune=1"
pub const fair_notes = "210.110. 234.334. 345.445. 456.556. 789.a98. 89a.ba9. 876.567. 35421.1. 31245.5. 42356.6. 210.110."
pub const fair_owed = [26.0, 30.0, 50.0, 53.0, 76.0, 78.0]

pub data Player { tab: BrowserTab, beat: F64 = 0.0, beat_length: Int = 540 }

pub fn begin_fair() -> Player {
  var player = Player { tab: open_tab(fair_address) }
  player.begin()
  player
}

// Rings to begin, and waits out the breath and the count-in.
pub fn Player.begin(edit self) {
  @tab.set_frame_rate(10)
  @tab.press("space")
  wait(1s + Duration.from_ms(@beat_length) * 4)
  @beat = 0.0
}

pub fn Player.wait_until(edit self, beat: F64) {
  delay = F64(@beat_length) * (beat - @beat)
  wait(Duration.from_ms(delay.round().to_int() else panic("it's finite")))
  @beat = beat
}

pub fn Player.ring_on(edit self, beats: [F64]) {
  for beat in beats {
    @wait_until(beat)
    @tab.press("space")
  }
}

pub fn Player.finish(edit self) { @wait_until(93.0) }

// Plays the whole tune, ringing on these beats.
pub fn play_fair(beats: [F64]) -> BrowserTab {
  var player = begin_fair()

  // A press is timed by its own clock, so few frames are needed.
  player.tab.set_frame_rate(2)
  player.ring_on(beats)
  player.finish()
  player.tab
}

// The fair tune's beats in a slow run and in one at full speed.
pub const slow = 810
pub const full = 540

// Opens a drill, after a go that misses only the last note of phrase 7.
pub fn drill_phrase_7() -> BrowserTab {
  tab = play_fair([26.0, 30.0, 50.0, 76.0, 78.0])
  tab.click("Drill my mistakes")
  tab
}

pub fn begin_run(tab: BrowserTab, beat_length: Int) -> Player {
  var player = Player { tab, beat_length }
  player.begin()
  tab.set_frame_rate(2)
  player
}

pub fn late(beats: [F64], by: F64, beat_length: Int) -> List<F64> {
  beats.map(beat => beat + by / F64(beat_length))
}

pub fn stars_by_level(tab: BrowserTab) -> List<Int> {
  expect tab.count(css(".levels li")) == 6
  List.filled_by(6, at => tab.count(css(".levels li:nth-child({at + 1}) .earned")))
}

// Windows from 320 by 568, or 568 by 320, up. A layout is tightest at the least sizes and on either
// side of where its styles change, so those are all here, along with some that are drawn at random.
pub fn window_sizes() -> List<(Int, Int)> {
  var sizes: List<(Int, Int)> = [(320, 568), (320, 640), (567, 568), (568, 320), (568, 512)]
  for width in [640, 703, 704, 1920] {
    for height in [320, 511, 512, 639, 640] { sizes.push((width, height)) }
  }

  var rng = random.new(1)
  for _ in 0..5 {
    sizes.push((320 + rng.below(500), 568 + rng.below(600)))
    sizes.push((568 + rng.below(1000), 320 + rng.below(400)))
  }

  sizes
}

pub type Interruption = escape | hiding | freeze | leaving | reload | closing

pub fn cut_short(tab: BrowserTab, way: Interruption) {
  match way {
    :escape => tab.press("escape")
    :hiding => {
      tab.hide()
      tab.show()
    }
    :freeze => tab.set_frame_rate(1)
    :leaving => tab.press_in("Levels", "enter")

    // A browser hides a page as it unloads. An unloading page can't call a test's fake speaker.
    :reload => {
      tab.hide()
      tab.reload()
    }
    :closing => {
      tab.hide()
      tab.close()
    }
  }

  wait(10s)
}
