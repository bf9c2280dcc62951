// The switch for relaxed timing.
import test_tabs { BrowserTab, css, open_tab, role, wait }
import ./helpers {
  SilentSpeaker, begin, fair, full, in_phrase, late, midnight, play, slow, stars_by_level,
  stars_shown,
}
import ./sound/speaker { Speaker }

with test_tabs, Speaker = SilentSpeaker {}

const switch = "Relaxed timing"
const judged_relaxed = "Judged with relaxed timing."
const all_rung = "You rang 6 of your 6 notes, with no stray rings."

fn open_relaxed(address: Str = fair.address) -> BrowserTab {
  tab = open_tab(address)
  tab.click(switch)
  tab
}

fn mentions_timing(tab: BrowserTab) -> Bool { tab.screen().lower_ascii().contains("relaxed") }

test "the switch is off at first, and turning it on doesn't give a tune another go for stars" {
  set_time_limit(120s)
  tab = open_tab(fair.address)
  expect not tab.is_checked(role(:switch, switch))
  play(tab, late(fair.owed, 250.0, full))
  expect tab.is_visible("You rang 0 of your 6 notes, with 6 stray rings.")
  expect tab.texts(css(".mark text")) == List.filled(6, "late") and not mentions_timing(tab)
  tab.click("This tune again")
  tab.click(switch)
  play(tab, late(fair.owed, 250.0, full))
  expect stars_shown(tab) == "3 of 3 stars"
    and tab.count(css(".practice")) == 1
    and mentions_timing(tab)
  tab.click("Levels")
  expect stars_by_level(tab) == [0, 0, 0, 0, 0, 0]
}

test "with the switch on, presses that are nearer the next beat earn their notes and the stars" {
  set_time_limit(120s)
  tab = open_relaxed()
  var player = begin(tab)
  for order, beat in late(fair.owed, 300.0, full) {
    player.ring_on([beat])

    // A phrase's lights have gone by the time that the player is next needed.
    expect tab.count(css(".rung")) == 1 + order % 2 and tab.count(css(".stray")) == 0
  }

  player.wait_until(fair.end)
  expect tab.is_visible(all_rung) and tab.is_visible(judged_relaxed)
  expect not tab.is_visible("Drill my mistakes")

  // The third beat is at 192, and a beat is 58 wide.
  expect tab.attribute(in_phrase(4, ".mark:nth-last-child(2)"), "transform") == "translate(224 88)"
  expect tab.count(css(".mark")) == 6 and tab.count(css(".note.rung")) == 6

  tab.click("Copy a link")
  link = tab.copied() else ""
  expect link.starts_with("http")
    and link.ends_with(fair.address)
    and link.split('?').list().size == 2
  expect not open_tab(fair.address, browser: "friend").is_checked(switch)
  tab.click("Levels")
  expect stars_by_level(tab) == [0, 0, 3, 0, 0, 0]
}

test "exactly three fifths counts, and a score and its drill keep their timing" {
  set_time_limit(120s)
  tab = open_relaxed()
  play(tab, [25.4, 30.6, 50.0 + 325.0 / 540.0, 53.0, 76.0, 78.0])
  expect tab.is_visible("You rang 5 of your 6 notes, with 1 stray ring.")
  expect stars_shown(tab) == "2 of 3 stars" and tab.is_visible(judged_relaxed)
  expect tab.texts(in_phrase(7, "text")) == ["a rest"] and tab.count(css(".mark.stray")) == 1

  score = tab.screen()
  other = open_tab(fair.address)
  other.click(switch)
  expect not other.is_checked(switch) and tab.screen() == score
  tab.click("Drill my mistakes")
  expect tab.texts(css(".checklist li")) == ["7"]
  var player = begin(tab, slow)
  player.ring_on(late([26.0, 29.0], 480.0, slow))
  player.wait_until(35.0)
  expect tab.is_visible("Your last finished run was clean.")
  player = begin(tab)
  player.ring_on(late([10.0, 13.0], 330.0, full))
  player.wait_until(19.0)
  expect tab.is_visible("Your last finished run had 2 missed notes and 2 strays.")

  tab.click("Back to the score")
  expect tab.screen() == score
  tab.click("This tune again")
  expect not tab.is_checked(switch)
}

test "with the switch on, a press that earns nothing is marked by its nearest beat" {
  set_time_limit(120s)
  tab = open_relaxed()
  play(tab, [26.0, 26.0 + 200.0 / 540.0, 30.0, 50.0, 53.0, 76.0, 76.0 + 300.0 / 540.0, 78.0])
  expect tab.is_visible("You rang 6 of your 6 notes, with 2 stray rings.")
  expect stars_shown(tab) == "2 of 3 stars" and tab.texts(css(".mark text")) == ["twice", "a rest"]
  tab.click("Drill my mistakes")
  expect tab.texts(css(".checklist li")) == ["4", "10"]
}

test "at midnight, steadily late or early presses earn two notes that come together" {
  set_time_limit(120s)
  tab = open_relaxed(midnight.address)
  play(tab, late(midnight.owed, each(288.0, -288.0), midnight.beat_length), midnight)
  expect tab.is_visible("You rang 7 of your 7 notes, with no stray rings.")
}

test "the switch works by keyboard, is remembered, and is offered only while the choir waits" {
  set_time_limit(120s)
  tab = open_tab(fair.address)
  tab.press("shift+tab")
  for is_on in [true, false, true] {
    tab.press("space")
    expect tab.is_focused(role(:switch)) and tab.is_checked(switch) == is_on
  }

  wait(10s)
  expect Speaker.play_now.calls.is_empty() and Speaker.schedule.calls.is_empty()
  tab.reload()
  expect tab.is_checked(switch)
  tab.visit("/?level=evensong&tune=1")
  expect tab.is_checked(switch)

  tab.visit(fair.address)
  begin(tab).wait_until(3.0)
  expect not mentions_timing(tab)
  tab.press("escape")
  tab.click(switch)
  expect tab.is_visible("The choir has stopped.") and Speaker.play_now.calls.size == 1
  play(tab, fair.owed)
  expect stars_shown(tab) == "3 of 3 stars" and not mentions_timing(tab)
  tab.click("Levels")
  expect stars_by_level(tab) == [0, 0, 3, 0, 0, 0]
}

test "a go and its drill keep their timing, though another tab works the switch meanwhile" {
  set_time_limit(120s)
  is_relaxed = each(true, false)
  (tab, other) = (open_tab(fair.address), open_tab(fair.address))
  if is_relaxed { other.click(switch) }
  var player = begin(tab)
  other.click(switch)
  player.ring_on(late(fair.owed[2..], 250.0, full))
  player.wait_until(fair.end)
  expect tab.count(css(".note.rung")) == if is_relaxed { 4 } else { 0 }
  expect tab.is_visible(judged_relaxed) == is_relaxed

  tab.click("Drill my mistakes")
  player = begin(tab, slow)
  player.ring_on(late([18.0, 22.0], 400.0, slow))
  player.wait_until(27.0)
  expect tab.is_visible("Your last finished run was clean.") == is_relaxed
}

test "a switch that can't be saved works for every tune until a reload" {
  set_time_limit(120s)
  tab = open_tab(fair.address)
  tab.set_storage_full(true)
  tab.click(switch)
  expect tab.is_checked(switch) and not tab.screen().contains("save")
  tab.hide()
  tab.show()
  play(tab, late(fair.owed, 300.0, full))
  expect tab.is_visible(all_rung) and tab.is_visible(judged_relaxed)
  tab.click("Levels")
  tab.click("Take the empty place")
  expect tab.is_checked(switch)
  tab.reload()
  expect not tab.is_checked(switch)
}

test "a saved switch that can't be read is off, and still works" {
  tab = open_tab(fair.address)
  tab.store(:local, "relaxed", "maybe")
  tab.reload()
  expect not tab.is_checked(switch)
  tab.click(switch)
  tab.reload()
  expect tab.is_checked(switch)
}
