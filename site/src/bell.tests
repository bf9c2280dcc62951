// Where the bell is, as a tune or a run begins and goes on. These tests run in Chromium.
import test_tabs { BoundingBox, BrowserTab, css, open_tab, role, wait }
import ./helpers {
  SilentSpeaker, are_in_view, begin, drill_after, fair, follow, midnight, open_touch_screen, play,
  slip_in_phrase_7, slow, stars_by_level, stray_in_each, window_sizes,
}
import ./sound/speaker { Speaker }

with test_tabs, Speaker = SilentSpeaker {}

fn click_in_place(tab: BrowserTab) {
  tab.pointer_down()
  tab.pointer_up()
}

test "in a short window, clicks on the spot that began the tune earn three stars" {
  set_time_limit(120s)
  (width, height, was_stopped) = each((1280, 550, false), (1920, 512, false), (1280, 550, true))
  tab = open_tab(fair.address)
  tab.resize(width, height)
  if was_stopped {
    begin(tab).wait_until(2.0)
    tab.press("escape")
  }

  tab.set_frame_rate(10)
  tab.hover("Ring to begin")
  click_in_place(tab)
  var player = follow(tab)
  player.wait_until(0.0)
  tab.set_frame_rate(2)
  for beat in fair.owed {
    player.wait_until(beat)
    click_in_place(tab)
  }

  player.wait_until(fair.end)
  expect tab.texts(css(".tally")) == ["You rang 6 of your 6 notes, with no stray rings."]
  tab.visit("/")
  expect stars_by_level(tab)[2] == 3
}

test "on a short touch screen, the tap that begins the tune also allows its sound" {
  set_time_limit(120s)
  tab = open_touch_screen(fair.address, 1024, 530)
  tab.finger_down("Ring to begin", 192.0, 32.0)
  wait(100ms)
  wakings = Speaker.wake.calls.size
  tab.finger_up()
  expect Speaker.wake.calls.size > wakings and tab.is_visible("Bells up…")
}

// Where the bell is in each window. It has to be wholly in view there, with nothing over it.
fn places(tab: BrowserTab) -> List<BoundingBox> {
  var found = List<BoundingBox>()
  for (width, height) in window_sizes() {
    tab.resize(width, height)
    expect are_in_view(tab, (width, height), [])
    found.push(tab.bounding_box(css("#bell")))
    tab.hover(css("#bell"))
  }

  found
}

// The windows in which the bell isn't where it was.
fn moved_in(tab: BrowserTab, before: [BoundingBox]) -> List<(Int, Int)> {
  var windows = List<(Int, Int)>()
  for at, bell in places(tab) {
    // A page scrolls by whole pixels, so its end can be half of one from the window's.
    is_level = (bell.y - before[at].y).abs() <= 0.5
    is_same = BoundingBox { ..bell, y: before[at].y } == before[at]
    if not (is_level and is_same) { windows.push(window_sizes()[at]) }
  }

  windows
}

test "in any window, the bell is in view and in one place before, during and after a go" {
  set_time_limit(120s)
  tab = open_tab(fair.address)
  first = places(tab)
  var player = begin(tab)
  player.ring_on([2.0])
  expect tab.is_visible("A new theme. Remember it.") and moved_in(tab, first) == []
  tab.press("escape")
  expect tab.is_visible("A new tune") and moved_in(tab, first) == []
  begin(tab).wait_until(89.0)
  expect tab.is_visible("And that’s the tune.") and moved_in(tab, first) == []
}

test "in any window, the bell keeps its place on the fullest start screen, even if it's scrolled" {
  set_time_limit(120s)
  tab = open_tab(midnight.address)
  tab.set_storage_full(true)
  play(tab, [], midnight)
  tab.click("This tune again")
  expect tab.is_visible(role(:alert)) and tab.is_visible(css(".patterns"))
  expect tab.is_visible(css(".next-go"))
  first = places(tab)
  tab.resize(320, 568)
  tab.scroll_by(css("#bell"), 0.0, 2000.0)
  expect moved_in(tab, first) == []
  begin(tab, midnight.beat_length).wait_until(98.0)
  expect tab.is_visible("Phrase 13") and moved_in(tab, first) == []
}

test "in any window, the bell is in view and in one place before, during and after a run" {
  set_time_limit(120s)
  tab = drill_after(slip_in_phrase_7)
  first = places(tab)
  var player = begin(tab, slow)
  player.wait_until(26.0)
  expect tab.is_visible(css(".stage")) and moved_in(tab, first) == []
  player.wait_until(35.0)
  expect tab.is_visible(css(".lead-up")) and moved_in(tab, first) == []
  tab.scroll_by(css("#bell"), 0.0, 2000.0)
  expect moved_in(tab, first) == []
}

test "in any window, the bell keeps its place to the end of the longest drill" {
  set_time_limit(120s)
  tab = drill_after(stray_in_each(13), midnight)
  first = places(tab)
  for _ in 0..11 { tab.click("Skip this phrase") }
  begin(tab, 720).wait_until(26.0)
  expect tab.is_visible("Phrase 12: phrase 10, two steps higher.") and places(tab) == first
  wait(8s)
  expect tab.is_visible(css(".drilled")) and places(tab) == first
  for _ in 0..2 { tab.click("Skip this phrase") }
  expect tab.is_visible("This tune again") and places(tab) == first
}
