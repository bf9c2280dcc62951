// The first screen, and its examples.
import test_tabs { css, open_tab, wait }
import ./helpers { SilentSpeaker, choir_bells }

with test_tabs, Speaker = SilentSpeaker {}

test "the choir stands in order of pitch, with one place empty" {
  tab = open_tab("/")
  expect tab.texts(css(".place")).join(" ") == "C↓ D↓ E↓ F↓ G↓ A B C↑ D↑ E↑ F↑ G↑"
  expect tab.texts(css(".place.yours")) == ["B"]
}

test "an example plays in time, and leaves the player's notes silent" {
  tab = open_tab("/")
  tab.click("It reaches your bell")
  wait(300ms)
  expect tab.texts(css(".place.sounding")) == ["F↓"]
  wait(9s)
  expect choir_bells(Speaker.schedule.calls.map(call => (call.args.sound, call.args.time))) == [
    (3, 0), (4, 500), (5, 1000), (5, 2000), (4, 2500), (3, 3000),
    (4, 4000), (5, 4500), (5, 6500), (4, 7000),
  ]
  expect tab.attribute("It reaches your bell", "aria-pressed") == "false"
  expect Speaker.hush.calls.is_empty()
}

test "a second click, another example, Escape or hiding the tab silences an example" {
  tab = open_tab("/")
  tab.click("It climbs a step")
  wait(1s)
  match each(0..4) {
    0 => tab.click("It climbs a step")
    1 => tab.click("A phrase repeats")
    2 => tab.press("escape")
    else => tab.hide()
  }

  expect Speaker.hush.calls.size == 1
  expect tab.attribute("It climbs a step", "aria-pressed") == "false"
}

test "Space rings along with an example, and doesn't stop it" {
  tab = open_tab("/")
  tab.click("It reaches your bell")
  tab.key_down("space")
  tab.key_repeat("space")
  tab.key_up("space")
  expect Speaker.play_now.calls.map(call => call.args.sound) == [:bell(6)]
  expect tab.attribute("It reaches your bell", "aria-pressed") == "true"
}

test "an example's picture has higher notes higher up, and the player's in gold" {
  tab = open_tab("/")
  heights = [1, 2, 3, 7, 8, 9].map(
    dot => tab.attribute(css(".primer li:nth-child(2) circle:nth-of-type({dot})"), "cy") else ""
  )
  expect heights == ["40", "32", "24", "40", "48", "56"]
  expect tab.count(css(".primer .yours")) == 2
    and tab.count(css(".primer li:last-child .yours")) == 2
}
