// The drill, from its first run to its end.
import test_tabs { BrowserTab, css, open_tab, role, wait }
import ./helpers {
  Interruption, SilentSpeaker, begin, cut_short, drill_after, fair, fair_notes, follow, full,
  in_phrase, late, midnight, play, score_after, slip_in_phrase_7, slow, stars_shown,
}
import ./rules/choir { Sound }
import ./sound/speaker { Speaker }

with test_tabs, Speaker = SilentSpeaker {}

fn heading(tab: BrowserTab) -> Text { tab.texts(css(".conductor h2")).join("|") }

fn checklist(tab: BrowserTab) -> List<Text> { tab.texts(css(".checklist li")) }

// Each tap and bell that the speaker has been sent since, and how long after the first.
fn heard_since(sent: Size) -> List<(Sound, F64)> {
  calls = Speaker.schedule.calls[sent..].filter(call => call.args.sound is not :hum(_))
  calls.map(call => (call.args.sound, (call.args.time - calls[0].args.time).round()))
}

// Plays a whole run, ringing on these of its beats. It has to be these phrases of the fair tune at
// this speed, with a count-in, no B and no closing chord.
fn play_run(tab: BrowserTab, phrases: [Int], beat_length: Int, beats: [F64]) {
  sent = Speaker.schedule.calls.size
  var player = begin(tab, beat_length)
  player.ring_on(beats)
  player.wait_until(F64(8 * phrases.size + 3))

  var expected = List.filled_by(4, beat => (Sound.tap(is_loud: true), F64(beat * beat_length)))
  for beat, mark in phrases.map(number => fair_notes.split(' ').list()[number - 1]).join("").bytes {
    time = F64((4 + beat) * beat_length)
    expected.push((:tap(is_loud: false), time))
    if mark.to_digit(16) is some(pitch) and pitch != 6 { expected.push((:bell(Int(pitch)), time)) }
  }

  expect heard_since(sent) == expected
}

test "only a score with a mistake offers a drill, even after a practice go" {
  set_time_limit(120s)
  tab = open_tab(fair.address)
  expect not tab.is_visible("Drill my mistakes")
  begin(tab).ring_on([3.0])
  tab.press("escape")
  expect tab.is_visible("The choir has stopped.") and not tab.is_visible("Drill my mistakes")
  for strays in 0..2 {
    play(tab, fair.owed + List.filled(strays, 80.0))
    expect tab.count(css(".practice")) == 1 and tab.is_visible("Drill my mistakes") == (strays > 0)
    tab.click("This tune again")
  }

  expect not score_after(fair.owed).is_visible("Drill my mistakes")
}

test "three phrases are learned in six clean runs, which leave the score and the diary alone" {
  set_time_limit(120s)
  tab = score_after([])
  score = tab.screen()
  diary = tab.stored(:local, "diary")
  tab.click("Drill my mistakes")
  sent = Speaker.schedule.calls.size
  wait(1m)
  expect heading(tab) == "Phrase 4, slowly" and checklist(tab) == ["4", "7", "10"]
  expect Speaker.schedule.calls.size == sent
  play_run(tab, [2, 3, 4], slow, [18.0, 22.0])
  expect heading(tab) == "Phrase 4, at full speed" and checklist(tab) == ["4", "7", "10"]
  play_run(tab, [3, 4], full, [10.0, 14.0])
  expect heading(tab) == "Phrase 7, slowly" and checklist(tab) == ["4 learned", "7", "10"]
  play_run(tab, [1, 2, 6, 7], slow, [26.0, 29.0])
  play_run(tab, [6, 7], full, [10.0, 13.0])
  play_run(tab, [9, 10], slow, [12.0, 14.0])
  play_run(tab, [9, 10], full, [12.0, 14.0])
  expect heading(tab) == "You learned 3 of 3 phrases in 6 runs."
  tab.click("Back to the score")
  expect tab.texts(css(".tally")) == ["You rang 0 of your 6 notes, with no stray rings."]
  expect tab.screen() == score and diary is not none and tab.stored(:local, "diary") == diary
}

test "a phrase that had only a stray is passed by keeping still" {
  set_time_limit(120s)
  tab = drill_after([11.0, 26.0, 30.0, 32.0 - 100.0 / 540.0, 50.0, 53.0, 76.0, 78.0])
  expect checklist(tab) == ["2", "5"]
  play_run(tab, [1, 2], slow, [])
  play_run(tab, [1, 2], full, [])
  expect tab.is_visible("What led up to it")
  play_run(tab, [5], slow, [])
  expect tab.texts(css(".sheet .numeral")) == ["5"] and not tab.is_visible("What led up to it")
  play_run(tab, [5], full, [])
  expect heading(tab) == "You learned 2 of 2 phrases in 4 runs."
  tab.click("A new tune")
  expect tab.address().starts_with("/?level=fair&") and tab.address() != fair.address
  expect tab.is_focused("Ring to begin")
}

test "a skipped phrase isn't learned and demonstrates nothing, and another drill starts afresh" {
  set_time_limit(120s)
  tab = drill_after([])
  for _ in 0..2 { tab.click("Skip this phrase") }
  expect heading(tab) == "Phrase 10, slowly" and checklist(tab) == ["4 skipped", "7 skipped", "10"]
  var player = begin(tab, slow)
  player.wait_until(18.0)
  expect heading(tab) == "Phrase 9: phrase 8, upside down."
  expect tab.texts(css(".progress li")) == ["2", "3", "9", "10"]
  expect tab.texts(css("[aria-current]")) == ["9"] and not tab.is_visible("Skip this phrase")
  player.ring_on([28.0, 30.0])
  player.wait_until(35.0)
  play_run(tab, [9, 10], full, [12.0, 14.0])
  expect heading(tab) == "You learned 1 of 3 phrases in 2 runs."
  expect checklist(tab) == ["4 skipped", "7 skipped", "10 learned"]
  tab.click("Back to the score")
  tab.click("Drill my mistakes")
  expect heading(tab) == "Phrase 4, slowly" and checklist(tab) == ["4", "7", "10"]
  play_run(tab, [2, 3, 4], slow, [])
}

test "at midnight a drill has calls and lights, and the next go has neither" {
  set_time_limit(120s)
  tab = drill_after([], midnight)
  expect checklist(tab) == ["7", "8", "11", "12"]
  drilled: List<(List<Text>, List<F64>)> = [
    (
      [
        "1: a new theme",
        "2: phrase 1, a step higher",
        "5: a new theme",
        "7: phrase 5, a step higher",
      ],
      [5.0, 6.0],
    ),
    (["6: a new theme", "8: phrase 6, a step higher"], [4.0, 6.0]),
    (
      [
        "2: phrase 1, a step higher",
        "3: phrase 2, upside down",
        "9: a new theme",
        "11: phrase 9, upside down",
      ],
      [3.0],
    ),
    (
      [
        "3: phrase 2, upside down",
        "4: phrase 3, two steps higher",
        "10: a new theme",
        "12: phrase 10, two steps higher",
      ],
      [3.0, 6.0],
    ),
  ]

  for (all_calls, owed) in drilled {
    for beat_length in [720, 480] {
      calls = all_calls[if beat_length == 720 { 0 } else { all_calls.size - 2 }..]
      sent = Speaker.schedule.calls.size
      var player = begin(tab, beat_length)
      for order, call in calls {
        player.wait_until(F64(8 * order + 2))
        expect heading(tab) == "Phrase {call}." and tab.count(css(".light")) > 0
      }

      player.ring_on(owed.map(beat => F64(8 * calls.size - 8) + beat))
      player.wait_until(F64(8 * calls.size + 4))
      expect heard_since(sent)[1].1 == F64(beat_length)
    }
  }

  expect heading(tab) == "You learned 4 of 4 phrases in 8 runs."
  tab.click("This tune again")
  expect tab.is_visible("This tune has had its one go for stars, so your next go is practice.")
  sent = Speaker.schedule.calls.size
  begin(tab, midnight.beat_length).wait_until(10.0)
  expect heading(tab) == "Phrase 2" and tab.count(css(".light")) == 0
  expect heard_since(sent)[1].1 == 480.0
}

const was_clean = "Your last finished run was clean."

fn result(tab: BrowserTab) -> Text { tab.texts(role(:status)).join("|") }

fn in_drilled(selector: Str) -> Text { css(".drilled {selector}") }

test "a press is judged by the run's own beat, and a failed run goes back to slow" {
  set_time_limit(120s)
  tab = drill_after(slip_in_phrase_7)
  expect result(tab) == "" and tab.count(css(".sheet")) == 0
  play_run(tab, [1, 2, 6, 7], slow, late([26.0, 29.0], 300.0, slow))
  expect result(tab) == was_clean and heading(tab) == "Phrase 7, at full speed"

  // The third beat is at 192, and a beat is 58 wide.
  expect tab.attribute(in_drilled(".mark:nth-last-child(2)"), "transform") == "translate(213 88)"
  expect tab.count(in_drilled(".note.rung")) == 2 and tab.count(css(".mark")) == 2
  play_run(tab, [6, 7], full, late([10.0, 13.0], 250.0, full))
  expect result(tab) == "Your last finished run had 2 missed notes and 2 strays."
  expect tab.texts(css(".sheet .numeral")) == ["7", "6"]
  expect tab.texts(in_drilled("text")) == ["late", "late"]
  expect tab.name_of(in_drilled("[role=img]"))
    == "high D, high C, your B (missed), rest, A, your B (missed), high C, rest"
  expect heading(tab) == "Phrase 7, slowly"
  play_run(tab, [6, 7], slow, [10.0, 13.0])
  play_run(tab, [6, 7], full, [10.0, 13.0])
  expect result(tab) == was_clean and heading(tab) == "You learned 1 of 1 phrase in 4 runs."
  tab.click("Back to the score")
  expect stars_shown(tab) == "2 of 3 stars"
  expect tab.count(css(".note.missed")) == 1 and tab.count(in_phrase(7, ".note.missed")) == 1
}

test "a press in the lead-up is a stray, and those before and after the phrases are free" {
  set_time_limit(120s)
  tab = drill_after(slip_in_phrase_7)
  play_run(tab, [1, 2, 6, 7], slow, [19.0, 26.0, 29.0])
  expect result(tab) == "Your last finished run had 0 missed notes and 1 stray."
  expect tab.texts(css(".sheet .numeral")) == ["7", "1", "2", "6"]
  expect tab.texts(in_phrase(3, "text")) == ["a rest"] and tab.count(css(".mark.stray")) == 1
  expect heading(tab) == "Phrase 7, slowly"

  tab.set_frame_rate(10)
  tab.press("space")
  var player = follow(tab, slow)
  player.ring_on([-3.0, 10.0, 13.0, 16.0, 17.7])
  expect heading(tab) == "And bells down."
  player.wait_until(18.3)
  expect result(tab) == was_clean and heading(tab) == "Phrase 7, at full speed"
  sent = Speaker.schedule.calls.size
  wait(1m)
  expect Speaker.schedule.calls.size == sent and tab.is_focused("Ring to begin")
}

test "a run shows the choir and its lights, and neither sheet music nor the last result" {
  set_time_limit(120s)
  tab = drill_after(slip_in_phrase_7)
  play_run(tab, [1, 2, 6, 7], slow, [])
  expect result(tab) == "Your last finished run had 2 missed notes and 0 strays."
  expect tab.is_visible(css(".sheet"))
  var player = begin(tab, slow)
  player.ring_on([3.0, 10.0])
  expect tab.is_visible(css(".stage")) and tab.count(css(".light")) == 8
  expect tab.count(css(".rung")) == 1 and tab.count(css(".stray")) == 1
  expect tab.count(css(".sheet")) == 0 and result(tab) == ""
}

test "a run that's stopped counts just if its phrase had ended" {
  set_time_limit(120s)
  tab = drill_after(slip_in_phrase_7)
  var player = begin(tab, slow)
  player.ring_on([26.0])
  tab.press("escape")
  expect heading(tab) == "Phrase 7, slowly" and result(tab) == "" and tab.is_visible(stopped)

  player = begin(tab, slow)
  expect tab.texts(css(".progress li")) == ["1", "2", "6", "7"]
  player.ring_on([26.0, 29.0])
  player.wait_until(33.2)
  tab.press("escape")
  expect result(tab) == was_clean and not tab.is_visible(stopped)

  player = begin(tab)
  player.ring_on([3.0])
  cut_short(tab, :hiding)
  expect heading(tab) == "Phrase 7, at full speed" and result(tab) == was_clean
  expect tab.texts(css(".sheet .numeral")).size == 4 and tab.count(css(".mark.stray")) == 0
  play_run(tab, [6, 7], full, [10.0, 13.0])
  expect heading(tab) == "You learned 1 of 1 phrase in 2 runs."
}

test "unlike a tune, a run isn't finished by a stop in its last rest" {
  set_time_limit(120s)
  (delay, said, next) =
    each((1000ms, stopped, "Phrase 4, slowly"), (1800ms, was_clean, "Phrase 4, at full speed"))
  tab = drill_after([])
  begin(tab, slow, frame_rate: 10).ring_on([18.0, 22.0])
  wait(delay)
  tab.press("escape")
  expect [stopped, was_clean].filter(text => tab.is_visible(text)) == [said]
  expect heading(tab) == next
}

const stopped = "The choir has stopped. An unfinished run doesn’t count."

// Rings all the notes of phrase 7's first run, and expects `stop` to silence the choir.
fn stop_perfect_run(tab: BrowserTab, stop: fn()) {
  begin(tab, slow).ring_on([26.0, 29.0])
  hushes = Speaker.hush.calls.size
  stop()
  sent = Speaker.schedule.calls.size
  wait(12s)
  expect Speaker.hush.calls.size == hushes + 1 and Speaker.schedule.calls.size == sent
}

test "each way of stopping silences a run, and even one with all its notes counts for nothing" {
  set_time_limit(120s)
  tab = drill_after(slip_in_phrase_7)
  for way in [Interruption.escape, :hiding, :freeze] {
    stop_perfect_run(tab, () => cut_short(tab, way))
    expect heading(tab) == "Phrase 7, slowly" and result(tab) == ""
  }

  stop_perfect_run(tab, () => tab.click("Back to the score"))
  expect tab.is_visible("Drill my mistakes")
}

test "opening a drill silences what the score was playing" {
  tab = score_after([])
  tab.click("Ring along")
  wait(5s)
  tab.click("Drill my mistakes")
  sent = Speaker.schedule.calls.size
  wait(1m)
  expect Speaker.hush.calls.size == 1 and Speaker.schedule.calls.size == sent
  expect heading(tab) == "Phrase 4, slowly"
}

test "at the end the bell sounds, but begins nothing and presses no button" {
  set_time_limit(120s)
  tab = drill_after(slip_in_phrase_7)
  tab.click("Skip this phrase")
  (sent, rung) = (Speaker.schedule.calls.size, Speaker.play_now.calls.size)
  tab.press("space")
  tab.click("Your bell")
  wait(10s)
  expect heading(tab) == "You learned 0 of 1 phrase in 0 runs."
  expect Speaker.schedule.calls.size == sent and Speaker.play_now.calls.size == rung + 2
  expect not tab.is_visible("Skip this phrase")
}

test "a drill works by keyboard alone, with either key" {
  set_time_limit(120s)
  key = each("space", "enter")
  tab = score_after([])
  for _ in 0..2 { tab.press("tab") }
  tab.press(key)
  expect heading(tab) == "Phrase 4, slowly" and tab.is_focused("Ring to begin")
  tab.press("shift+tab")
  tab.press(key)
  expect heading(tab) == "Phrase 7, slowly" and tab.is_focused("Ring to begin")
  tab.press(key)
  expect heading(tab) == "Bells up…"

  // While the choir plays, Space rings even from a button.
  tab.press("shift+tab")
  rung = Speaker.play_now.calls.size
  tab.press("space")
  expect tab.is_focused("Back to the score") and Speaker.play_now.calls.size == rung + 1
  if key == "space" { tab.press("escape") }
  tab.press(key)
  expect tab.is_focused(css(".result"))

  tab.press_in("Drill my mistakes", key)
  for _ in 0..3 {
    tab.press("shift+tab")
    tab.press(key)
  }

  expect heading(tab) == "You learned 0 of 3 phrases in 0 runs." and tab.is_focused("Your bell")
  for _ in 0..2 { tab.press("shift+tab") }
  tab.press(key)
  expect heading(tab) == "Tonight you have the B bell."
}
