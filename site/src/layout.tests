// These tests run in Chromium. Those that play a tune can't use the real speaker, since the choir
// waits for its device, and that doesn't keep to a test's clock.
import test_tabs { BrowserTab, css, open_tab, role, wait }
import ./helpers {
  Player, SilentSpeaker, are_in_view, begin, choir_bells, drill_after, fair, follow, midnight,
  open_touch_screen, play, score_after, slip_in_phrase_7, slow, stray_in_each, window_sizes,
}
import ./sound/speaker { Speaker }

with test_tabs

test "the whole choir and the bell are in view during a tune, on any screen"
    with Speaker = SilentSpeaker {} {
  set_time_limit(120s)
  (width, height) = each((320, 568), (360, 640), (740, 360), (1280, 640))
  tab = open_tab("/")
  tab.resize(width, height)
  expect not tab.overflows_horizontally(css("html"))
  tab.visit(midnight.address)
  tab.set_frame_rate(2)
  tab.click("Ring to begin")
  wait(5s)
  expect tab.is_visible("Ring") and are_in_view(tab, (width, height), [css(".stage")])
}

test "at 320 pixels each ringer's label stays in its own place" {
  set_time_limit(120s)
  tab = open_tab("/?level=evensong&tune=2")
  tab.resize(320, 568)
  labels = tab.bounding_boxes(css(".place span"))
  expect labels.size == 12 and not tab.overflows_horizontally(css(".place span"))
  for at in 1..12 { expect not labels[at].overlaps(labels[at - 1]) }
}

test "on a phone the score fits, and its rows are level with the arcs' ends"
    with Speaker = SilentSpeaker {} {
  set_time_limit(120s)
  tab = score_after([26.0, 27.0])
  tab.resize(360, 640)
  expect not tab.overflows_horizontally(css("html"))
  arcs = tab.bounding_box(css(".phrases > svg"))
  for at, numeral in tab.bounding_boxes(css(".numeral")) {
    arc_end = arcs.y + arcs.height * (F64(at) + 0.5) / 11.0
    expect (numeral.y + numeral.height / 2.0 - arc_end).abs() < 2.0
  }
}

fn widths_that_overflow(tab: BrowserTab) -> List<Int> {
  var widths = List<Int>()
  for width in 320..=832 by 32 {
    tab.resize(width, 900)
    if tab.overflows_horizontally(css("html")) { widths.push(width) }
  }

  widths
}

test "no screen scrolls sideways at any width, even with the longest tune"
    with Speaker = SilentSpeaker {} {
  set_time_limit(120s)
  tab = open_tab("/")
  expect widths_that_overflow(tab) == []
  tab.visit(midnight.address)
  expect widths_that_overflow(tab) == []
  tab.set_frame_rate(2)
  tab.press("space")
  wait(50s)
  expect tab.texts(css("[aria-current]")) == ["13"]
  expect widths_that_overflow(tab) == []
  wait(10s)
  expect tab.is_visible(css(".sheet"))
  expect widths_that_overflow(tab) == []
}

fn tap_to_begin(tab: BrowserTab, beat_length: Int) -> Player {
  tab.tap("Ring to begin")
  follow(tab, beat_length)
}

test "a drill works by touch at 320 pixels, and leaves the score playing as it did"
    with Speaker = SilentSpeaker {} {
  set_time_limit(120s)
  tab = open_touch_screen(fair.address, 320, 640)
  play(tab, slip_in_phrase_7)
  score = tab.screen()
  performance = Speaker.schedule.calls.map(call => (call.args.sound, call.args.time))

  tab.tap("Drill my mistakes")
  var player = tap_to_begin(tab, slow)
  player.wait_until(26.0)
  tab.tap("Ring")
  player.wait_until(36.0)
  expect tab.texts(role(:status)) == ["Your last finished run had 1 missed note and 0 strays."]
  expect are_in_view(tab, (320, 640), [role(:status), css("h2", text: "Phrase 7, slowly")])

  tap_to_begin(tab, slow).wait_until(3.0)
  expect tab.is_visible("Phrase 6: phrase 5, a step higher.")
  tab.tap("Back to the score")
  sent = Speaker.schedule.calls.size
  wait(20s)
  expect Speaker.hush.calls.size == 1 and Speaker.schedule.calls.size == sent

  tab.tap("Ring along")
  wait(10s)
  tab.tap("Your bell")
  wait(45s)
  encore = Speaker.schedule.calls[sent..].map(call => (call.args.sound, call.args.time))
  expect choir_bells(encore) == choir_bells(performance) and tab.screen() == score
}

test "between runs the drilled phrase is in view, and its lead-up can be scrolled to"
    with Speaker = SilentSpeaker {} {
  set_time_limit(120s)
  (width, height) = each((1280, 800), (320, 640))
  tab = drill_after(slip_in_phrase_7)
  tab.resize(width, height)
  wanted = [role(:status), css("h2"), css(".drilled li")].list()
  var player = begin(tab, slow)
  player.ring_on([26.0, 27.0])
  player.wait_until(35.0)
  expect tab.texts(css(".drilled .numeral")) == ["7"] and tab.count(css(".drilled .mark")) == 2
  expect are_in_view(tab, (width, height), wanted + [css(".drilled .stray")])

  expect tab.texts(css(".lead-up .numeral")) == ["1", "2", "6"]
  tab.scroll_by(role(:status), 0.0, 2000.0)
  expect are_in_view(tab, (width, height), [css(".lead-up")])

  // That scrolling doesn't hide the phrase after the next run, and nor does a stop or the end.
  begin(tab, slow).wait_until(19.0)
  expect are_in_view(tab, (width, height), wanted)
  tab.press("space")
  tab.press("escape")
  expect are_in_view(tab, (width, height), wanted + [css(".stopped")])
  tab.click("Skip this phrase")
  expect are_in_view(tab, (width, height), wanted + ["This tune again"])
}

test "on a small phone held sideways, the drilled phrase's marks are in view, even after a stop"
    with Speaker = SilentSpeaker {} {
  set_time_limit(120s)
  (go, run, phrases, next) = each(
    (slip_in_phrase_7, [26.0, 27.0], 4, "Phrase 7, slowly"),
    (stray_in_each(11), [2.0, 3.0], 1, "Phrase 1, slowly"),
  )
  tab = open_touch_screen(fair.address, 640, 320)
  play(tab, go)
  tab.tap("Drill my mistakes")
  var player = tap_to_begin(tab, slow)
  player.ring_on(run)
  player.wait_until(F64(8 * phrases + 3))
  expect tab.count(css(".drilled .mark")) == 2
  var wanted =
    [role(:status), css("h2", text: next), css(".drilled svg"), css("text", text: "a rest")].list()
  expect are_in_view(tab, (640, 320), wanted)

  tab.tap("Ring to begin")
  tab.press("escape")
  wanted.push(css(".stopped"))
  expect are_in_view(tab, (640, 320), wanted)
  tab.resize(667, 331)
  expect are_in_view(tab, (667, 331), wanted)
}

// The windows, from 640 by 320 up, in which any of these isn't in view.
fn windows_that_hide(tab: BrowserTab, selector: Str) -> List<(Int, Int)> {
  var windows = List<(Int, Int)>()
  for (width, height) in window_sizes() {
    if width < 640 { continue }
    tab.resize(width, height)
    if not are_in_view(tab, (width, height), [css(selector)]) { windows.push((width, height)) }
  }

  windows
}

test "between the longest drill's runs, all that matters is in view in any window from 640 by 320"
    with Speaker = SilentSpeaker {} {
  set_time_limit(120s)
  tab = drill_after(stray_in_each(13), midnight)
  for _ in 0..11 { tab.click("Skip this phrase") }

  // Phrase 12 has the longest caption, and gets a word at each end of its staff.
  var player = begin(tab, 720)
  player.ring_on([23.8, 27.0, 31.2])
  player.wait_until(35.0)
  expect tab.texts(css(".drilled text")) == ["not yours", "a rest"]
  wanted = "[role=status], h2, .stopped, .checklist, .ways, .drilled :is(svg, .mark)"
  expect windows_that_hide(tab, wanted) == []

  tab.click("Skip this phrase")
  tab.press("space")
  tab.press("escape")
  expect tab.is_visible(css(".stopped")) and tab.is_visible("Phrase 13, slowly")
  expect windows_that_hide(tab, wanted) == []
}

test "the switch works by touch at 320 pixels, and is in view with the bell"
    with Speaker = SilentSpeaker {} {
  set_time_limit(120s)
  level = each("fair", "midnight")
  tab = open_touch_screen("/?level={level}&tune=1", 320, 640)
  expect are_in_view(tab, (320, 640), [css(".timing")])
  tab.store(:local, "diary", `{"entries":[{"level":"` + level + `","seed":1,"stars":0}]}`)
  expect are_in_view(tab, (320, 640), [css(".timing"), css(".next-go")])
  tab.tap(role(:switch))
  expect tab.is_checked("Relaxed timing") and tab.is_focused("Ring to begin")
  tab.tap(css(".timing"))
  expect not tab.is_checked("Relaxed timing") and tab.is_focused("Ring to begin")
  expect Speaker.play_now.calls.is_empty()
}

test "the longest drill fits any screen" with Speaker = SilentSpeaker {} {
  set_time_limit(120s)
  (width, height) = each((320, 568), (740, 360), (1280, 640))
  tab = score_after(stray_in_each(13), midnight)
  tab.resize(width, height)
  tab.click("Drill my mistakes")
  expect tab.count(css(".checklist li")) == 13
  for _ in 0..11 { tab.click("Skip this phrase") }

  begin(tab, 720).wait_until(26.0)
  expect tab.is_visible("Phrase 12: phrase 10, two steps higher.")
  expect are_in_view(tab, (width, height), ["Back to the score", css("h2"), css(".stage")])
  wait(8s)
  expect are_in_view(tab, (width, height), [
    role(:status), css("h2"), css(".checklist"), "Skip this phrase",
  ])
  expect are_in_view(tab, (width, height), [css(".drilled li")])
  for _ in 0..2 { tab.click("Skip this phrase") }
  expect are_in_view(tab, (width, height), [css("h2"), "This tune again", "A new tune"])
}

test "nothing breaks under random use" {
  set_time_limit(120s)
  open_tab("/").run_random_steps(30)
}
