import random
import test_tabs { BoundingBox, BrowserTab, css, open_blank_tab, open_tab, wait }
import ./rules/choir { Sound }
import ./sound/speaker { Speaker }

// This makes no sound. A test hears what the page played by looking at the port's calls.
pub data SilentSpeaker {}

pub SilentSpeaker is Speaker {
  fn wake(self) {}
  fn measure_latency(self) -> F64? { 0.0 }
  fn schedule(self, _sound: Sound, _time: F64) {}
  fn play_now(self, _sound: Sound) {}
  fn hush(self) {}
}

// Each bell that the choir has been given to ring, and how many milliseconds after the first.
pub fn choir_bells(calls: [(Sound, F64)]) -> List<(Int, Int)> {
  bells = calls.filter_map(((sound, time)) => if sound is :bell(pitch) {
    (Int(pitch), time)
  } else {
    none
  })

  bells.map(
    ((pitch, time)) => (pitch, (time - bells[0].1).round().to_int() else panic("it's finite"))
  )
}

// `owed` has the player's beats, which count from 0. The score is out by the beat `end`.
pub data Sample { address: Text, beat_length: Int, owed: List<F64>, end: F64 }

// Most page tests play this tune. The player has bell 6.
pub const fair = Sample {
  address: "/?level=fair&tune=1",
  beat_length: full,
  owed: [26.0, 30.0, 50.0, 53.0, 76.0, 78.0],
  end: 93.0,
}

// It has a digit for each pitch, and a dot for each rest.
pub const fair_notes = "210.110. 234.334. 345.445. 456.556. 789.a98. 89a.ba9. 876.567. 35421.1. 31245.5. 42356.6. 210.110."

// Its beats in a slow run, and at full speed.
pub const slow = 810
pub const full = 540

// With 13 phrases, this is as long as a tune gets.
pub const midnight = Sample {
  address: "/?level=midnight&tune=1",
  beat_length: 480,
  owed: [53.0, 54.0, 60.0, 62.0, 83.0, 91.0, 94.0],
  end: 110.0,
}

// A player keeps the test in time with the choir. `time` is in milliseconds from beat 0.
pub data Player { tab: BrowserTab, beat_length: Int, time: Int }

// Follows a choir that has just been set going. A second's breath and the count-in are to come.
pub fn follow(tab: BrowserTab, beat_length: Int = full) -> Player {
  Player { tab, beat_length, time: -1000 - 4 * beat_length }
}

// Begins a tune or a run with Space, and waits for its beat 0. A press is timed by its own clock,
// so few frames are needed from then on, unless the test looks at a single beat.
pub fn begin(tab: BrowserTab, beat_length: Int = full, frame_rate: Int = 2) -> Player {
  tab.set_frame_rate(10)
  tab.press("space")
  var player = follow(tab, beat_length)
  player.wait_until(0.0)
  tab.set_frame_rate(frame_rate)
  player
}

pub fn Player.wait_until(edit self, beat: F64) {
  due = (beat * F64(@beat_length)).round().to_int() else panic("it's finite")
  wait(Duration.from_ms(due - @time))
  @time = due
}

pub fn Player.ring_on(edit self, beats: [F64]) {
  for beat in beats {
    @wait_until(beat)
    @tab.press("space")
  }
}

// Plays a whole tune as far as its score, ringing on these beats.
pub fn play(tab: BrowserTab, beats: [F64], tune: Sample = fair) {
  var player = begin(tab, tune.beat_length)
  player.ring_on(beats)
  player.wait_until(tune.end)
}

// The same, in a new tab.
pub fn score_after(beats: [F64], tune: Sample = fair) -> BrowserTab {
  tab = open_tab(tune.address)
  play(tab, beats, tune)
  tab
}

// Opens the drill of that score.
pub fn drill_after(beats: [F64], tune: Sample = fair) -> BrowserTab {
  tab = score_after(beats, tune)
  tab.click("Drill my mistakes")
  tab
}

// This go at the fair tune misses only the last note of phrase 7.
pub const slip_in_phrase_7: List<F64> = [26.0, 30.0, 50.0, 76.0, 78.0]

// This one has a mistake in each of a tune's phrases, since nobody ever owes a second beat.
pub fn stray_in_each(phrases: Size) -> List<F64> { List.filled_by(phrases, at => F64(8 * at + 1)) }

pub fn late(beats: [F64], by: F64, beat_length: Int) -> List<F64> {
  beats.map(beat => beat + by / F64(beat_length))
}

// Looks in one row of the sheet music. On a tune's score, that's the phrase with this number.
pub fn in_phrase(row: Int, selector: Str) -> Text { css(".sheet li:nth-child({row}) {selector}") }

pub fn stars_shown(tab: BrowserTab) -> Text { tab.name_of(css(".award .stars")) }

pub fn stars_by_level(tab: BrowserTab) -> List<Int> {
  expect tab.count(css(".levels li")) == 6
  List.filled_by(6, at => tab.count(css(".levels li:nth-child({at + 1}) .earned")))
}

pub fn open_touch_screen(address: Str, width: Int, height: Int) -> BrowserTab {
  tab = open_blank_tab()
  tab.add_touch_screen()
  tab.resize(width, height)
  tab.visit(address)
  tab
}

// Windows from 320 by 568, or 568 by 320, up. A layout is tightest at the least sizes and on either
// side of where its styles change, so those are all here, along with some that are drawn at random.
pub fn window_sizes() -> List<(Int, Int)> {
  var sizes: List<(Int, Int)> = [
    (320, 568), (320, 640), (567, 568), (568, 320), (568, 512), (740, 360), (1280, 640),
  ]
  for width in [640, 703, 704, 1920] {
    for height in [320, 511, 512, 639, 640] { sizes.push((width, height)) }
  }

  var rng = random.new(1)
  for _ in 0..5 {
    sizes.push((320 + rng.below(500), 568 + rng.below(600)))
    sizes.push((568 + rng.below(1000), 320 + rng.below(400)))
  }

  sizes
}

// Whether the bell and all of these are wholly inside the window, with none of these under the
// bell's strip, on a page that doesn't scroll sideways.
pub fn are_in_view(tab: BrowserTab, window: (Int, Int), targets: List<Text>) -> Bool {
  strip = tab.bounding_box(css(".controls"))
  boxes = targets.flat_map(target => tab.bounding_boxes(target))
  is_inside(tab.bounding_box(css("#bell")), window)
    and boxes.all(box => is_inside(box, window) and not box.overlaps(strip))
    and not tab.overflows_horizontally(css("html"))
}

fn is_inside(box: BoundingBox, window: (Int, Int)) -> Bool {
  (width, height) = window
  box.x >= 0.0
    and box.x + box.width <= F64(width)
    and box.y >= 0.0
    and box.y + box.height <= F64(height)
}

pub type Interruption = escape | hiding | freeze | leaving | reload | closing

pub fn cut_short(tab: BrowserTab, way: Interruption) {
  match way {
    :escape => tab.press("escape")
    :hiding => {
      tab.hide()
      tab.show()
    }
    :freeze => {
      tab.set_frame_rate(1)
      wait(2s)
    }
    :leaving => tab.press_in("Levels", "enter")

    // A browser hides a page as it unloads. An unloading page can't call a test's fake speaker.
    :reload => {
      tab.hide()
      tab.reload()
    }
    :closing => {
      tab.hide()
      tab.close()
    }
  }
}
