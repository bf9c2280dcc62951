// The lights that notes leave in the air.
import test_tabs { BrowserTab, css, open_tab, wait }
import ./helpers { SilentSpeaker, begin, fair, midnight }
import ./sound/speaker { Speaker }

with test_tabs, Speaker = SilentSpeaker {}

// The ringers that the choir's lights are above, oldest first.
fn lit_places(tab: BrowserTab) -> List<Int> {
  List.filled_by(tab.count(css(".light")), at => {
    across = tab.attribute(css(".light:nth-of-type({at + 1}) .core"), "cx") else ""
    ((across.replace("%", "").to_float() else -1.0) * 0.12).floor().to_int() else -1
  })
}

test "lights rise from the notes that have sounded, and never from one that's missed or to come" {
  var player = begin(open_tab(fair.address), frame_rate: 10)
  player.wait_until(4.5)
  expect lit_places(player.tab) == [2, 1, 0, 1]
  player.wait_until(28.5)
  expect lit_places(player.tab) == [4, 3, 3, 4, 3, 4, 5, 4, 4, 5, 4, 5, 5]
  expect player.tab.count(css(".rung")) == 0
  player.ring_on([30.0, 31.0, 32.0])
  expect player.tab.count(css(".rung")) == 1 and player.tab.count(css(".stray")) == 2
}

test "a light is half way up after nine beats" {
  var player = begin(open_tab(fair.address), frame_rate: 10)
  player.wait_until(9.0)
  height = player.tab.attribute(css(".light:nth-of-type(1) .core"), "cy") else ""
  expect height.starts_with("45")
}

test "an owed note looks like a rest, with no bell raised and no new light" {
  var player = begin(open_tab(fair.address), frame_rate: 10)
  player.wait_until(25.3)
  expect player.tab.texts(css(".place.sounding")) == ["A"]
  screen = player.tab.screen()
  for beat in [26.3, 27.3] {
    player.wait_until(beat)
    expect player.tab.count(css(".place.sounding")) == 0 and player.tab.screen() == screen
    expect lit_places(player.tab).last() == 5
  }
}

test "there are no lights at midnight" {
  tab = open_tab(midnight.address)
  tab.press("space")
  wait(5s)
  expect tab.is_visible("Phrase 1") and tab.count(css(".light")) == 0
}
