// These tests run in Chromium. Those that play a tune can't use the real speaker, since the choir
// waits for its device, and that doesn't keep to a test's clock.
import test_tabs { BrowserTab, css, open_tab, wait }
import ./helpers { SilentSpeaker, play_fair }
import ./sound/speaker { Speaker }

with test_tabs

test "the whole choir and the bell are in view during a tune, on any screen"
    with Speaker = SilentSpeaker {} {
  set_time_limit(120s)
  (width, height) = each((320, 568), (360, 640), (740, 360), (1280, 640))
  tab = open_tab("/")
  tab.resize(width, height)
  expect not tab.overflows_horizontally(css("html"))
  tab.visit("/?level=midnight&tune=1")
  tab.set_frame_rate(2)
  tab.click("Ring to begin")
  wait(5s)
  button = tab.bounding_box("Ring")
  stage = tab.bounding_box(css(".stage"))
  expect button.y + button.height <= F64(height) and not button.overlaps(stage)
  expect stage.y >= 0.0 and stage.y + stage.height <= F64(height)
  expect not tab.overflows_horizontally(css("html"))
}

test "the fullest start screen fits, and the bell doesn't move as the tune begins"
    with Speaker = SilentSpeaker {} {
  set_time_limit(120s)
  (width, height) = each((320, 568), (740, 360), (1280, 640))
  tab = open_tab("/?level=midnight&tune=1")
  tab.store(:local, "diary", `{"entries":[{"level":"midnight","seed":1,"stars":0}]}`)
  tab.resize(width, height)
  button = tab.bounding_box("Ring to begin")
  expect tab.is_visible("A new tune") and not tab.overflows_horizontally(css("html"))
  expect button.y + button.height <= F64(height)
  tab.click("Ring to begin")
  playing = tab.bounding_box("Ring")
  expect (playing.y + playing.height - button.y - button.height).abs() < 1.0
}

test "at 320 pixels each ringer's label stays in its own place" {
  set_time_limit(120s)
  tab = open_tab("/?level=evensong&tune=2")
  tab.resize(320, 568)
  labels = tab.bounding_boxes(css(".place span"))
  expect labels.size == 12 and not tab.overflows_horizontally(css(".place span"))
  for at in 1..12 { expect not labels[at].overlaps(labels[at - 1]) }
}

test "on a phone the score fits, and its rows are level with the arcs' ends"
    with Speaker = SilentSpeaker {} {
  set_time_limit(120s)
  tab = play_fair([26.0, 27.0])
  tab.resize(360, 640)
  expect not tab.overflows_horizontally(css("html"))
  arcs = tab.bounding_box(css(".phrases > svg"))
  for at, numeral in tab.bounding_boxes(css(".numeral")) {
    arc_end = arcs.y + arcs.height * (F64(at) + 0.5) / 11.0
    expect (numeral.y + numeral.height / 2.0 - arc_end).abs() < 2.0
  }
}

fn widths_that_overflow(tab: BrowserTab) -> List<Int> {
  var widths = List<Int>()
  for width in 320..=832 by 32 {
    tab.resize(width, 900)
    if tab.overflows_horizontally(css("html")) { widths.push(width) }
  }

  widths
}

test "no screen scrolls sideways at any width, even with the longest tune"
    with Speaker = SilentSpeaker {} {
  set_time_limit(120s)
  tab = open_tab("/")
  expect widths_that_overflow(tab) == []
  tab.visit("/?level=midnight&tune=1")
  expect widths_that_overflow(tab) == []
  tab.set_frame_rate(2)
  tab.press("space")
  wait(50s)
  expect tab.texts(css("[aria-current]")) == ["13"]
  expect widths_that_overflow(tab) == []
  wait(10s)
  expect tab.is_visible(css(".sheet"))
  expect widths_that_overflow(tab) == []
}

test "nothing breaks under random use" {
  set_time_limit(120s)
  open_tab("/").run_random_steps(30)
}
