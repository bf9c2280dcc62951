// When a go is finished: as its last phrase ends, or at any stop once its last note is due.
import test_tabs { BrowserTab, css, open_tab, wait }
import ./helpers { Interruption, Player, SilentSpeaker, begin, cut_short, fair, stars_by_level }
import ./rules/composer
import ./rules/levels { Level }
import ./sound/speaker { Speaker }

with test_tabs, Speaker = SilentSpeaker {}

// Beat 7 of the fair tune's phrase 11.
const last_note = 86.0

// Rings on these beats until `after` milliseconds past the beat `near`. The last two beats have
// many frames, so that the choir's time is then within 20 ms of the test's.
fn approach(take player: Player, near: F64, after: Int, presses: [F64]) {
  end = near + F64(after) / F64(player.beat_length)
  player.ring_on(presses.filter(press => press < end - 2.0))
  player.wait_until(end - 2.0)
  player.tab.set_frame_rate(60)
  player.ring_on(presses.filter(press => end - 2.0 <= press < end))
  player.wait_until(end)
}

fn stars_after_reload(tab: BrowserTab) -> List<Int> {
  tab.visit("/")
  stars_by_level(tab)
}

test "Escape or hiding the tab just after the last note gives the score, and keeps the stars" {
  set_time_limit(120s)
  tab = open_tab(fair.address)
  approach(begin(tab), last_note, 100, fair.owed)
  cut_short(tab, each(Interruption.escape, :hiding))
  expect tab.texts(css(".tally")) == ["You rang 6 of your 6 notes, with no stray rings."]
  expect Speaker.hush.calls.size == 1 and stars_after_reload(tab)[2] == 3
}

test "Escape just before the last note gives no score and no stars" {
  set_time_limit(120s)
  tab = open_tab(fair.address)
  approach(begin(tab), last_note, -100, fair.owed)
  tab.press("escape")
  wait(10s)
  expect tab.is_visible("The choir has stopped.") and tab.count(css(".tally")) == 0
  expect stars_after_reload(tab)[2] == 0
}

test "a press in the last rest is a stray, whether or not Escape follows it" {
  set_time_limit(120s)
  tab = open_tab(fair.address)
  approach(begin(tab), 87.0, 200, fair.owed + [87.0 + 100.0 / 540.0])
  if each(true, false) { tab.press("escape") } else { wait(3s) }
  expect tab.texts(css(".tally")) == ["You rang 6 of your 6 notes, with 1 stray ring."]
  expect tab.texts(css(".stray text")) == ["a rest"] and stars_after_reload(tab)[2] == 2
}

test "a last note that's yours, and isn't rung before Escape, is missed" {
  set_time_limit(120s)
  presses = [52.0, 54.0, 58.0, 60.0, 83.0, 86.0, 91.0]
  tab = open_tab("/?level=midnight&tune=23353")
  approach(begin(tab, 480), 94.0, 100, presses)
  tab.press("escape")
  expect tab.texts(css(".tally")) == ["You rang 7 of your 8 notes, with no stray rings."]
  expect stars_after_reload(tab)[5] == 2
}

test "whatever cuts a go short, it keeps its stars just if its last note was due" {
  set_time_limit(120s)
  way = each(Interruption.all)
  (order, after) = each((0, -300), (1, -60), (2, 40), (3, 400), (4, 900))

  // Each way meets each moment in another tune, and the tune's own notes say which is its last.
  level = Level.all[(Int(way) + order) % Level.all.size]
  seed = 1 + 5 * Int(way) + order
  tune = composer.compose(level, seed)
  beats = List.filled_by(tune.beat_count(), beat => beat)
  last = beats.last_where(beat => tune.note_on(beat) is not none) else panic("a tune has notes")
  presses = beats.filter(beat => tune.is_owed(beat)).map(beat => F64(beat))

  // A test tab's freeze begins at some time in the next second. test/freeze.mjs times it exactly.
  delay = if way == :freeze and after < 0 { after - 1000 } else { after }
  tab = open_tab("/?level={level.name}&tune={seed}")
  approach(begin(tab, level.beat_length), F64(last), delay, presses)
  cut_short(tab, way)
  wait(10s)
  if way is :escape | :hiding | :freeze {
    expect tab.is_visible(css(".sheet")) == (after > 0)
    expect tab.is_visible("The choir has stopped.") == (after < 0)
  }

  expect stars_by_level(open_tab("/"))[Int(level)] == if after > 0 { 3 } else { 0 }
}

test "going back in the history after the last note keeps the stars too" {
  set_time_limit(120s)
  tab = open_tab("/")
  tab.click(css(".levels button", showing: "The Village Fair"))
  seed = tab.address().cut_last('=').1?.to_int() else panic("the address ends with the tune")
  tune = composer.compose(:fair, seed)
  var player = begin(tab)
  for beat in 0..tune.beat_count() {
    if tune.is_owed(beat) { player.ring_on([F64(beat)]) }
  }

  player.wait_until(F64(tune.beat_count() - 1))
  tab.back()
  expect stars_by_level(tab)[2] == 3 and Speaker.hush.calls.size == 1
}

test "Escape during the closing chord goes to the score, and keeps the stars" {
  var player = begin(open_tab(fair.address))
  player.ring_on(fair.owed)
  player.wait_until(90.0)
  expect player.tab.is_visible("And that’s the tune.")
  player.tab.press("escape")
  expect player.tab.texts(css(".tally")) == ["You rang 6 of your 6 notes, with no stray rings."]
  expect player.tab.count(css(".practice")) == 0
  player.tab.click("Levels")
  expect stars_by_level(player.tab) == [0, 0, 3, 0, 0, 0]
}

test "a go has no stars before its last note, and keeps them if its closing chord is cut short" {
  set_time_limit(120s)
  way = each(Interruption.escape, :hiding, :freeze, :leaving)
  (beat, is_over, stars) = each((84.0, false, 0), (89.0, true, 3))
  var player = begin(open_tab(fair.address))
  tab = player.tab
  player.ring_on(fair.owed)
  player.wait_until(beat)
  expect tab.is_visible("And that’s the tune.") == is_over

  // This is what closing or reloading the tab would leave. A closing tab can't call a test's fake.
  expect stars_by_level(open_tab("/"))[2] == stars
  cut_short(tab, way)
  wait(10s)
  expect tab.is_visible(css(".sheet")) == (is_over and way != :leaving)
  tab.visit("/")
  expect stars_by_level(tab)[2] == stars
}
