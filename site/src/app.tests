import test_tabs { css, open_tab }
import ./helpers { SilentSpeaker }

with test_tabs, Speaker = SilentSpeaker {}

test "the choir stands in order of pitch, with one place empty" {
  tab = open_tab("/")
  expect tab.texts(css(".place")).join("") == "CDEFGABCDEFG"
  expect tab.texts(css(".place.yours")) == ["B"]
}

test "a click, a tap or a key rings the bell once, even if it's held" {
  tab = open_tab("/")
  tab.click("Try your bell")
  tab.tap("Try your bell")
  tab.press_in("Try your bell", "enter")
  tab.key_down("space")
  tab.key_repeat("space")
  tab.key_up("space")
  expect Speaker.play_now.calls.map(call => call.args.sound)
    == [:bell(6), :bell(6), :bell(6), :bell(6)]
}
