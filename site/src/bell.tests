// Where the bell is, as a tune or a run begins and goes on. These tests run in Chromium.
import test_tabs { BrowserTab, css, open_blank_tab, open_tab, wait }
import ./helpers { Player, SilentSpeaker, fair_address, fair_owed, stars_by_level }
import ./sound/speaker { Speaker }

with test_tabs, Speaker = SilentSpeaker {}

fn click_in_place(tab: BrowserTab) {
  tab.pointer_down()
  tab.pointer_up()
}

test "in a short window, clicks on the spot that began the tune earn three stars" {
  set_time_limit(120s)
  (width, height, was_stopped) = each((1280, 550, false), (1920, 512, false), (1280, 550, true))
  var player = Player { tab: open_tab(fair_address) }
  tab = player.tab
  tab.resize(width, height)
  if was_stopped {
    player.begin()
    player.wait_until(2.0)
    tab.press("escape")
  }

  tab.set_frame_rate(10)
  tab.hover("Ring to begin")
  click_in_place(tab)
  wait(1s + 540ms * 4)
  tab.set_frame_rate(2)
  player.beat = 0.0
  for beat in fair_owed {
    player.wait_until(beat)
    click_in_place(tab)
  }

  player.finish()
  expect tab.texts(css(".tally")) == ["You rang 6 of your 6 notes, with no stray rings."]
  tab.visit("/")
  expect stars_by_level(tab)[2] == 3
}

test "on a short touch screen, the tap that begins the tune also allows its sound" {
  set_time_limit(120s)
  tab = open_blank_tab()
  tab.add_touch_screen()
  tab.resize(1024, 530)
  tab.visit(fair_address)
  tab.finger_down("Ring to begin", 192.0, 32.0)
  wait(100ms)
  wakings = Speaker.wake.calls.size
  tab.finger_up()
  expect Speaker.wake.calls.size > wakings and tab.is_visible("Bells up…")
}
