// Keys, clicks and taps on the bell.
import test_tabs { css, open_tab }
import ./helpers { SilentSpeaker, begin, fair }
import ./sound/speaker { Speaker }

with test_tabs, Speaker = SilentSpeaker {}

test "a click, a tap or a key rings the bell once, even if it's held" {
  tab = open_tab("/")
  tab.click("Try your bell")
  tab.tap("Try your bell")
  tab.press_in("Try your bell", "enter")
  tab.key_down("space")
  tab.key_repeat("space")
  tab.key_up("space")
  expect Speaker.play_now.calls.map(call => call.args.sound)
    == [:bell(6), :bell(6), :bell(6), :bell(6)]
}

test "a right click, or passing the bell with Tab, doesn't ring it" {
  tab = open_tab("/")
  tab.right_click("Try your bell")
  tab.press_in("Try your bell", "tab")
  expect Speaker.play_now.calls.is_empty()
}

test "the speaker is woken again as a finger lifts, which is when a phone allows sound" {
  tab = open_tab("/")
  tab.finger_down("Try your bell", 20.0, 20.0)
  wakings = Speaker.wake.calls.size
  tab.finger_up()
  expect Speaker.wake.calls.size > wakings and Speaker.play_now.calls.size == 1
}

test "the button is judged as it goes down, however long it's held" {
  set_time_limit(120s)
  var player = begin(open_tab(fair.address))
  player.tab.hover("Ring")
  player.wait_until(26.0)
  player.tab.pointer_down()
  player.wait_until(27.0)
  player.tab.pointer_up()
  expect player.tab.count(css(".rung")) == 1 and player.tab.count(css(".stray")) == 0
}

// No step here sends a screen reader's bare click, so test/listen.mjs tries that.
type Input = space | held_space_elsewhere | enter | mouse | finger

test "each way of ringing makes one press, which is judged at its own moment" {
  set_time_limit(120s)
  input = each(Input.all)
  var player = begin(open_tab(fair.address))
  tab = player.tab

  // One press is almost too early and the other almost too late, so a shift either way loses one.
  for beat in [25.65, 30.35] {
    player.wait_until(beat)
    match input {
      :space => tab.press_in("Ring", "space")
      :held_space_elsewhere => {
        tab.focus("Levels")
        tab.key_down("space")
        tab.key_repeat("space")
        tab.key_up("space")
      }
      :enter => tab.press_in("Ring", "enter")
      :mouse => tab.click("Ring")
      :finger => tab.tap("Ring")
    }
  }

  expect tab.count(css(".rung")) == 2 and tab.count(css(".stray")) == 0
  expect Speaker.play_now.calls.map(call => call.args.sound) == [:bell(6), :bell(6), :bell(6)]
}

test "two fingers at once earn one note and one stray" {
  set_time_limit(120s)
  var player = begin(open_tab(fair.address))
  player.wait_until(26.0)
  for finger in [1, 2] {
    player.tab.finger_down("Ring", 30.0 * F64(finger), 20.0, finger: finger)
  }

  for finger in [1, 2] { player.tab.finger_up(finger: finger) }
  expect player.tab.count(css(".rung")) == 1 and player.tab.count(css(".stray")) == 1
}
