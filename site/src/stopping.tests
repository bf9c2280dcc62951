// What stops the choir. ending.tests has the stops that come near a tune's last note.
import test_tabs { css, open_tab, role, wait }
import ./helpers { Interruption, SilentSpeaker, begin, cut_short, fair, play, score_after }
import ./sound/speaker { Speaker }

with test_tabs, Speaker = SilentSpeaker {}

test "an interrupted tune reveals nothing, and starts again with a clean slate" {
  set_time_limit(120s)
  var player = begin(open_tab(fair.address), frame_rate: 10)
  player.ring_on([3.0, 26.0])
  cut_short(player.tab, each(Interruption.escape, :hiding))
  sounds = Speaker.schedule.calls.size
  wait(2m)
  expect player.tab.is_visible("The choir has stopped.") and player.tab.count(css(".tally")) == 0
  expect Speaker.hush.calls.size == 1 and Speaker.schedule.calls.size == sounds
  play(player.tab, [30.0])
  expect player.tab.texts(css(".tally")) == ["You rang 1 of your 6 notes, with no stray rings."]
}

test "leaving in the middle of a tune silences it, and the next tune is a new one" {
  set_time_limit(120s)
  tab = open_tab("/")
  tab.click("Take the empty place")
  first = tab.address()
  tab.click("Ring to begin")
  wait(5s)
  if each(true, false) { tab.back() } else { tab.click("Levels") }
  sounds = Speaker.schedule.calls.size
  wait(5s)
  expect Speaker.hush.calls.size == 1 and Speaker.schedule.calls.size == sounds
  tab.click("Take the empty place")
  expect tab.address() != first and tab.is_visible("Ring to begin")
}

test "the choir stops if the page freezes for long enough to lose a note" {
  player = begin(open_tab(fair.address), frame_rate: 10)
  player.tab.set_frame_rate(1)
  wait(3s)
  expect player.tab.is_visible("The choir has stopped.") and Speaker.hush.calls.size == 1
}

test "one Escape stops the choir while a tip is showing" {
  set_time_limit(120s)
  tab = score_after([])
  tab.click("Ring along")
  tab.hover("Hear phrase 1")
  wait(1s)
  expect tab.is_visible(role(:tooltip))
  tab.press("escape")
  expect Speaker.hush.calls.size == 1 and tab.is_visible("Ring along")
  expect not tab.is_visible(role(:tooltip))
}

type Distraction =
  | nothing
  | tip_by_pointer
  | tip_by_keyboard
  | toast
  | focus_in_toast
  | focus_on_bell

test "whatever is playing on the score, and whatever else is showing, one Escape stops it" {
  set_time_limit(120s)
  tab = score_after([])
  for button in ["Ring along", "Hear phrase 3, then 4"] {
    for distraction in Distraction.all {
      hushes = Speaker.hush.calls.size
      tab.click(role(:button, button))
      match distraction {
        :nothing => {}
        :tip_by_pointer => tab.hover("Hear phrase 2, then 3")
        :tip_by_keyboard => tab.press_in("Hear phrase 1, then 2", "tab")
        :toast | :focus_in_toast => tab.click("Copy a link")
        :focus_on_bell => tab.focus("Your bell")
      }

      if distraction == :focus_in_toast { tab.press("F8") }
      wait(1s)
      if distraction is :tip_by_pointer | :tip_by_keyboard { expect tab.is_visible(role(:tooltip)) }
      expect tab.is_visible("Stop the choir")
      tab.key_down("escape")
      expect Speaker.hush.calls.size == hushes + 1
      expect tab.is_visible("Ring along")
      tab.key_up("escape")
    }
  }
}

// A screen reader's click comes with no key or pointer, so it leaves the tip where it is.
test "one Escape stops the choir even if the tip was showing before it began" {
  set_time_limit(120s)
  tab = score_after([])
  tab.hover("Hear phrase 1")
  wait(1s)
  tab.fire_event(role(:button, "Hear phrase 1"), "click")
  expect tab.is_visible(role(:tooltip)) and tab.is_visible("Stop the choir")
  tab.press("escape")
  expect Speaker.hush.calls.size == 1 and tab.is_visible("Ring along")
}
