import test_tabs { BrowserTab, css, open_tab, role, wait }
import ./helpers {
  SilentSpeaker, begin_run, fair_address, fair_owed, full, late, slow, stars_by_level,
}
import ./sound/speaker { Speaker }

with test_tabs, Speaker = SilentSpeaker {}

const switch = "Relaxed timing"
const judged_relaxed = "Judged with relaxed timing."
const all_rung = "You rang 6 of your 6 notes, with no stray rings."

fn open_relaxed(address: Str = fair_address) -> BrowserTab {
  tab = open_tab(address)
  tab.click(switch)
  tab
}

// Plays the fair tune in a tab that's ready to begin it.
fn play(tab: BrowserTab, beats: [F64]) {
  var player = begin_run(tab, full)
  player.ring_on(beats)
  player.finish()
}

fn stars(tab: BrowserTab) -> Text { tab.name_of(css(".award .stars")) }

fn in_phrase(number: Int, selector: Str) -> Text { css(".sheet li:nth-child({number}) {selector}") }

fn mentions_timing(tab: BrowserTab) -> Bool { tab.screen().lower_ascii().contains("relaxed") }

test "the switch is off at first, and turning it on doesn't give a tune another go for stars" {
  set_time_limit(120s)
  tab = open_tab(fair_address)
  expect not tab.is_checked(role(:switch, switch))
  play(tab, late(fair_owed, 250.0, full))
  expect tab.is_visible("You rang 0 of your 6 notes, with 6 stray rings.")
  expect tab.texts(css(".mark text")) == List.filled(6, "late") and not mentions_timing(tab)
  tab.click("This tune again")
  tab.click(switch)
  play(tab, late(fair_owed, 250.0, full))
  expect stars(tab) == "3 of 3 stars" and tab.count(css(".practice")) == 1 and mentions_timing(tab)
  tab.click("Levels")
  expect stars_by_level(tab) == [0, 0, 0, 0, 0, 0]
}

test "with the switch on, presses that are nearer the next beat earn their notes and the stars" {
  set_time_limit(120s)
  tab = open_relaxed()
  var player = begin_run(tab, full)
  for order, beat in late(fair_owed, 300.0, full) {
    player.ring_on([beat])

    // A phrase's lights have gone by the time that the player is next needed.
    expect tab.count(css(".rung")) == 1 + order % 2 and tab.count(css(".stray")) == 0
  }

  player.finish()
  expect tab.is_visible(all_rung) and tab.is_visible(judged_relaxed)
  expect not tab.is_visible("Drill my mistakes")

  // The third beat is at 192, and a beat is 58 wide.
  expect tab.attribute(in_phrase(4, ".mark:nth-last-child(2)"), "transform") == "translate(224 88)"
  expect tab.count(css(".mark")) == 6 and tab.count(css(".note.rung")) == 6

  tab.click("Copy a link")
  link = tab.copied() else ""
  expect link.starts_with("http")
    and link.ends_with(fair_address)
    and link.split('?').list().size == 2
  expect not open_tab(fair_address, browser: "friend").is_checked(switch)
  tab.click("Levels")
  expect stars_by_level(tab) == [0, 0, 3, 0, 0, 0]
}

test "exactly three fifths counts, and a score and its drill keep their timing" {
  set_time_limit(120s)
  tab = open_relaxed()
  play(tab, [25.4, 30.6, 50.0 + 325.0 / 540.0, 53.0, 76.0, 78.0])
  expect tab.is_visible("You rang 5 of your 6 notes, with 1 stray ring.")
  expect stars(tab) == "2 of 3 stars" and tab.is_visible(judged_relaxed)
  expect tab.texts(in_phrase(7, "text")) == ["a rest"] and tab.count(css(".mark.stray")) == 1

  score = tab.screen()
  other = open_tab(fair_address)
  other.click(switch)
  expect not other.is_checked(switch) and tab.screen() == score
  tab.click("Drill my mistakes")
  expect tab.texts(css(".checklist li")) == ["7"]
  var player = begin_run(tab, slow)
  player.ring_on(late([26.0, 29.0], 480.0, slow))
  player.wait_until(35.0)
  expect tab.is_visible("Your last finished run was clean.")
  player = begin_run(tab, full)
  player.ring_on(late([10.0, 13.0], 330.0, full))
  player.wait_until(19.0)
  expect tab.is_visible("Your last finished run had 2 missed notes and 2 strays.")

  tab.click("Back to the score")
  expect tab.screen() == score
  tab.click("This tune again")
  expect not tab.is_checked(switch)
}

test "with the switch on, a press that earns nothing is marked by its nearest beat" {
  set_time_limit(120s)
  tab = open_relaxed()
  play(tab, [26.0, 26.0 + 200.0 / 540.0, 30.0, 50.0, 53.0, 76.0, 76.0 + 300.0 / 540.0, 78.0])
  expect tab.is_visible("You rang 6 of your 6 notes, with 2 stray rings.")
  expect stars(tab) == "2 of 3 stars" and tab.texts(css(".mark text")) == ["twice", "a rest"]
  tab.click("Drill my mistakes")
  expect tab.texts(css(".checklist li")) == ["4", "10"]
}

test "at midnight, steadily late or early presses earn two notes that come together" {
  set_time_limit(120s)
  tab = open_relaxed("/?level=midnight&tune=1")
  var player = begin_run(tab, 480)
  player.ring_on(late([53.0, 54.0, 60.0, 62.0, 83.0, 91.0, 94.0], each(288.0, -288.0), 480))
  player.wait_until(110.0)
  expect tab.is_visible("You rang 7 of your 7 notes, with no stray rings.")
}

test "the switch works by keyboard, is remembered, and is offered only while the choir waits" {
  set_time_limit(120s)
  tab = open_tab(fair_address)
  tab.press("shift+tab")
  for is_on in [true, false, true] {
    tab.press("space")
    expect tab.is_focused(role(:switch)) and tab.is_checked(switch) == is_on
  }

  wait(10s)
  expect Speaker.play_now.calls.is_empty() and Speaker.schedule.calls.is_empty()
  tab.reload()
  expect tab.is_checked(switch)
  tab.visit("/?level=evensong&tune=1")
  expect tab.is_checked(switch)

  tab.visit(fair_address)
  begin_run(tab, full).wait_until(3.0)
  expect not mentions_timing(tab)
  tab.press("escape")
  tab.click(switch)
  expect tab.is_visible("The choir has stopped.") and Speaker.play_now.calls.size == 1
  play(tab, fair_owed)
  expect stars(tab) == "3 of 3 stars" and not mentions_timing(tab)
  tab.click("Levels")
  expect stars_by_level(tab) == [0, 0, 3, 0, 0, 0]
}

test "a go and its drill keep their timing, though another tab works the switch meanwhile" {
  set_time_limit(120s)
  is_relaxed = each(true, false)
  (tab, other) = (open_tab(fair_address), open_tab(fair_address))
  if is_relaxed { other.click(switch) }
  var player = begin_run(tab, full)
  other.click(switch)
  player.ring_on(late(fair_owed[2..], 250.0, full))
  player.finish()
  expect tab.count(css(".note.rung")) == if is_relaxed { 4 } else { 0 }
  expect tab.is_visible(judged_relaxed) == is_relaxed

  tab.click("Drill my mistakes")
  player = begin_run(tab, slow)
  player.ring_on(late([18.0, 22.0], 400.0, slow))
  player.wait_until(27.0)
  expect tab.is_visible("Your last finished run was clean.") == is_relaxed
}

test "a switch that can't be saved works for every tune until a reload" {
  set_time_limit(120s)
  tab = open_tab(fair_address)
  tab.set_storage_full(true)
  tab.click(switch)
  expect tab.is_checked(switch) and not tab.screen().contains("save")
  tab.hide()
  tab.show()
  play(tab, late(fair_owed, 300.0, full))
  expect tab.is_visible(all_rung) and tab.is_visible(judged_relaxed)
  tab.click("Levels")
  tab.click("Take the empty place")
  expect tab.is_checked(switch)
  tab.reload()
  expect not tab.is_checked(switch)
}

test "a saved switch that can't be read is off, and still works" {
  tab = open_tab(fair_address)
  tab.store(:local, "relaxed", "maybe")
  tab.reload()
  expect not tab.is_checked(switch)
  tab.click(switch)
  tab.reload()
  expect tab.is_checked(switch)
}
