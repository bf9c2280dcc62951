// A tune's score, and what can be played from it.
import test_tabs { css, open_tab, wait }
import ./helpers {
  SilentSpeaker, begin, choir_bells, fair, follow, in_phrase, play, score_after, stars_shown,
}
import ./sound/speaker { Speaker }

with test_tabs, Speaker = SilentSpeaker {}

test "the score stays hidden until the tune is over" {
  var player = begin(open_tab(fair.address), frame_rate: 10)
  player.wait_until(87.0)
  expect player.tab.count(css(".sheet li")) == 0
  player.wait_until(fair.end)
  expect player.tab.count(css(".sheet li")) == 11
}

test "a staff shows each note at its pitch, and which of the player's were rung" {
  tab = score_after([26.0])
  expect tab.name_of(in_phrase(4, "[role=img]"))
    == "low G, A, your B (rung), rest, A, A, your B (missed), rest"

  // The second line of the staff, which is G, is at 56, and the middle line is at 46.
  places = List.filled_by(
    6,
    at => tab.attribute(in_phrase(4, ".note:nth-of-type({at + 1})"), "transform") else "",
  )
  expect places
    == ["76 56", "134 51", "192 46", "308 51", "366 51", "424 46"].map(it => "translate({it})")
  expect tab.attribute(in_phrase(4, ".rung"), "transform") == "translate(192 46)"
  expect tab.count(in_phrase(4, ".rest")) == 2
  expect tab.count(css(".note.rung")) == 1 and tab.count(css(".note.missed")) == 5
}

test "a screen reader is told which of the score's notes are low and which are high" {
  tab = score_after([])
  expect [1, 5].map(number => tab.name_of(in_phrase(number, "[role=img]"))) == [
    "low E, low D, low C, rest, low D, low D, low C, rest",
    "high C, high D, high E, rest, high F, high E, high D, rest",
  ]
}

test "the score gives the player's bell its whole name" {
  tab = open_tab("/?level=evensong&tune=2")
  tab.set_frame_rate(2)
  tab.press("space")
  wait(70s)
  expect tab.texts(css(".legend span"))[0] == "Your high D, rung"
  expect tab.name_of(in_phrase(9, "[role=img]")).contains(", your high D (missed)")
}

test "each press is marked where it fell, and a stray one says why" {
  tab = score_after([25.0, 26.0, 26.2, 26.3, 27.0, 29.55, 50.45])
  expect tab.texts(in_phrase(4, "text")) == ["not yours", "twice", "a rest", "early"]
  expect tab.texts(in_phrase(7, "text")) == ["late"]
  expect tab.count(css(".mark.stray")) == 6
  expect tab.attribute(css(".mark:not(.stray)"), "transform") == "translate(192 88)"
  expect tab.attribute(in_phrase(7, ".mark"), "transform") == "translate(218 88)"
}

test "the stars and the heading follow the notes that were rung" {
  set_time_limit(120s)
  (rung, stars, heading) = each(
    (6, 3, "Nobody would know a ringer was missing."),
    (4, 2, "Very nearly seamless."),
    (3, 1, "The tune held together."),
    (0, 0, "Here’s where your bell belonged."),
  )
  tab = score_after(fair.owed[..rung])
  expect stars_shown(tab) == "{stars} of 3 stars" and tab.texts(css("h2")) == [heading]
}

test "one press too many doesn't dismiss the score or change it" {
  tab = score_after(fair.owed)
  tab.press("space")
  expect tab.texts(css(".tally")) == ["You rang 6 of your 6 notes, with no stray rings."]
}

test "the same tune can be tried again from nothing, or a new one at the same level" {
  tab = score_after([3.0, 26.0])
  tab.click("This tune again")
  expect tab.count(css(".sheet")) == 0
  play(tab, [30.0, 50.0])
  expect tab.texts(css(".tally")) == ["You rang 2 of your 6 notes, with no stray rings."]
  tab.click("A new tune")
  expect tab.address().starts_with("/?level=fair&") and tab.address() != fair.address
  expect tab.is_focused("Ring to begin")
}

test "each phrase names the one that it came from, and an arc joins the two" {
  tab = score_after([])
  expect tab.texts(css(".caption strong")) == [
    "A new theme", "Phrase 1, upside down", "Phrase 2, a step higher", "Phrase 3, a step higher",
    "A new theme", "Phrase 5, a step higher", "Phrase 6, upside down",
    "A new theme", "Phrase 8, upside down", "Phrase 9, a step higher", "Phrase 1 again",
  ]

  // The middle of the first row is at 50, and each row is 100 lower.
  expect tab.count(css(".arc")) == 8
  expect tab.attribute(css(".arc.by-repeat"), "d") == "M100 50C-25 50 -25 1050 100 1050"
  expect tab.attribute(css(".arc.by-flip:nth-child(5)"), "d") == "M100 550C43 550 43 650 100 650"
}

test "a phrase that needed the player shows its source's shape, and says where it was taught" {
  tab = score_after([])
  expect tab.attribute(in_phrase(4, ".source"), "points")
    == "76,61 134,56 192,51 308,56 366,56 424,51"
  expect [2, 4, 6, 7].flat_map(number => tab.texts(in_phrase(number, "small"))) == [
    "Heard in full, and shows the pattern.",
    "Needs your bell. Phrase 3 showed the pattern.",
    "Heard in full.",
    "Needs your bell. Phrase 2 showed the pattern.",
  ]
}

test "a phrase can be heard after its source, with a cursor, and still without the player's bell" {
  tab = score_after([])
  sounds = Speaker.schedule.calls.size
  tab.set_frame_rate(10)
  tab.click("Hear phrase 3, then 4")
  wait(2s)
  expect tab.count(in_phrase(3, ".cursor")) == 1 and tab.count(css(".cursor")) == 1
  wait(4s)

  // This is the third beat, whose note is at 192, and the cursor is 40 wide.
  expect tab.attribute(in_phrase(4, ".cursor"), "x") == "172" and tab.count(css(".cursor")) == 1
  wait(4s)
  bells = Speaker.schedule.calls[sounds..].filter_map(call => if call.args.sound is :bell(pitch) {
    Int(pitch)
  } else {
    none
  })

  expect bells == [3, 4, 5, 4, 4, 5, 4, 5, 5, 5]
}

test "ringing along with the score sounds the bell, and leaves the result alone" {
  tab = score_after([26.0])
  performance = Speaker.schedule.calls.map(call => (call.args.sound, call.args.time))
  tab.click("Ring along")
  var player = follow(tab)
  player.ring_on([3.0, 30.0])
  expect Speaker.play_now.calls.size == 4 and tab.is_visible("Stop the choir")
  player.wait_until(fair.end)
  expect tab.texts(css(".tally")) == ["You rang 1 of your 6 notes, with no stray rings."]
  expect tab.is_visible("Ring along") and tab.count(css(".practice")) == 0

  // The choir plays just what it did before, so it still leaves out the player's pitch.
  encore = Speaker.schedule.calls[performance.size..].map(call => (call.args.sound, call.args.time))
  expect choir_bells(encore) == choir_bells(performance)
}

test "stopping after the last note of a ring-along doesn't finish another go" {
  set_time_limit(120s)
  tab = score_after([])
  tab.click("Ring along")
  var player = follow(tab)
  player.ring_on([26.0])
  player.wait_until(84.0)
  tab.set_frame_rate(60)
  player.wait_until(86.0)
  wait(200ms)
  expect tab.is_visible("Stop the choir")
  tab.press("escape")
  expect tab.texts(css(".tally")) == ["You rang 0 of your 6 notes, with no stray rings."]
  expect tab.count(css(".practice")) == 0 and tab.is_visible("Ring along")
  expect tab.stored(:local, "diary") == `{"entries":[{"level":"fair","seed":1,"stars":0}]}`
}

test "trying again while the score is playing stops the choir" {
  tab = score_after([])
  tab.click("Hear phrase 1")
  wait(1s)
  tab.click("This tune again")
  wait(10s)
  expect Speaker.hush.calls.size == 1 and tab.is_visible("Tonight you have the B bell.")
}

test "while a phrase plays, Space rings the bell and not the focused button" {
  tab = score_after([])
  tab.click("Hear phrase 1")
  wait(4s)
  tab.press("space")
  wait(2s)
  expect Speaker.play_now.calls.size == 2 and tab.is_visible("Ring along")
}
