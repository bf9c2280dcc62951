// A tune as it's played: the start screen, the choir, the conductor and the judging.
import test_tabs { css, open_tab, wait }
import ./helpers {
  SilentSpeaker, begin, choir_bells, fair, fair_notes, follow, midnight, score_after,
}
import ./rules/composer
import ./rules/levels { Level }
import ./rules/melody { Pattern }
import ./sound/speaker { Speaker }

with test_tabs, Speaker = SilentSpeaker {}

test "the choir rings every note on its beat, except the player's" {
  _ = score_after([])
  var expected = List<(Int, Int)>()
  for beat, mark in fair_notes.replace(" ", "").bytes {
    if mark.to_digit(16) is some(pitch) and pitch != 6 { expected.push((Int(pitch), 540 * beat)) }
  }

  for pitch in [0, 2, 4, 7] { expected.push((pitch, 540 * 88)) }
  expect choir_bells(Speaker.schedule.calls.map(call => (call.args.sound, call.args.time)))
    == expected

  // The missing bell sounded just once, when the player rang it to begin.
  expect Speaker.play_now.calls.map(call => call.args.sound) == [:bell(6)]
}

test "the conductor calls each phrase, and the beads keep count" {
  var player = begin(open_tab(fair.address), frame_rate: 10)
  var calls = List<Text>()
  for phrase in 0..11 {
    player.wait_until(8.0 * F64(phrase) + 2.5)
    calls += player.tab.texts(css(".conductor h2"))
    expect player.tab.texts(css("[aria-current]")) == ["{phrase + 1}"]
    expect player.tab.count(css(".progress .lit")) == 3
  }

  (theme, flip, climb) =
    ("A new theme. Remember it.", "The same, upside down.", "The same, a step higher.")
  expect calls
    == [theme, flip, climb, climb, theme, climb, flip, theme, flip, climb, "Phrase 1 again."]
}

test "a screen reader is told of a second climb, though its call is the same as the first's" {
  var player = begin(open_tab(fair.address))
  player.wait_until(18.0)
  first = player.tab.texts(css(".conductor [aria-live]"))
  player.wait_until(26.0)
  expect player.tab.texts(css(".conductor [aria-live]")) != first
}

test "each phrase gives a screen reader something new to say, with the whole of its call" {
  set_time_limit(120s)
  level = each(Level.all)
  tab = open_tab("/?level={level.name}&tune=2")
  var player = begin(tab, level.beat_length)
  region = css(".conductor [aria-live]")
  var spoken = ""
  for phrase in 0..tab.count(css(".progress li")) {
    player.wait_until(F64(8 * phrase + 2))
    expect tab.texts(region) != [spoken]
    spoken = tab.texts(region)[0]
    expect spoken.ends_with(tab.texts(css(".conductor h2"))[0])
  }
}

test "on The Belfry Stairs the conductor tells a climb from a leap" {
  tab = open_tab("/?level=belfry&tune=1")
  tab.set_frame_rate(2)
  tab.press("space")
  wait(9s)
  expect tab.texts(css(".conductor h2")) == ["The same, a step higher."]
  wait(4s)
  expect tab.texts(css(".conductor h2")) == ["The same, two steps higher."]
  wait(1s)
  bells = choir_bells(Speaker.schedule.calls.map(call => (call.args.sound, call.args.time)))
  expect bells.map(((pitch, _)) => pitch) == [0, 1, 2, 0, 1, 0, 1, 2, 3, 1, 2, 1, 3, 4, 5, 3, 4, 3]
  expect bells.last() == (3, 500 * 22)
}

test "the calls go at the fifth level, and the lights at the sixth" {
  levels: List<Text> = ["rehearsal", "mirror", "fair", "belfry", "evensong", "midnight"]
  number = each(1..=6)
  tab = open_tab("/?level={levels[number - 1]}&tune=1")
  tab.set_frame_rate(2)
  tab.press("space")
  wait(5s)
  expect tab.is_visible("A new theme. Remember it.") == (number < 5)
  expect (tab.count(css(".light")) > 0) == (number < 6)
}

test "at Evensong the conductor gives nothing away" {
  tab = open_tab("/?level=evensong&tune=1")
  tab.press("space")
  wait(9s)
  expect tab.texts(css(".conductor h2")) == ["Phrase 2"]
}

test "ringing each owed note is a perfect performance, and the count-in is free" {
  tab = open_tab(fair.address)
  tab.press("space")
  var player = follow(tab)
  player.wait_until(-4.0)
  tab.click("Ring")
  tab.set_frame_rate(10)
  player.ring_on(fair.owed)
  player.wait_until(fair.end)
  expect tab.texts(css(".tally")) == ["You rang 6 of your 6 notes, with no stray rings."]
}

test "a double press, a rest and someone else's note are all stray" {
  tab = score_after([26.0, 26.1, 27.0, 28.0, 50.0])
  expect tab.texts(css(".tally")) == ["You rang 2 of your 6 notes, with 3 stray rings."]
}

test "the bell that sounds is the one that this tune leaves out" {
  tab = open_tab("/?level=fair&tune=3")
  expect tab.is_visible("Tonight you have the high D bell.")
  expect tab.count(css(".place.yours:nth-child(9)")) == 1
  tab.press("space")
  expect Speaker.play_now.calls.map(call => call.args.sound) == [:bell(8)]
}

test "presses are judged at the level's own speed" {
  set_time_limit(120s)
  tab = score_after(midnight.owed, midnight)
  expect tab.texts(css(".tally")) == ["You rang 7 of your 7 notes, with no stray rings."]
}

test "the player's bell has a name of its own, for the eye and for a screen reader" {
  (address, name) = each(
    ("/?level=rehearsal&tune=1", "high C"),
    ("/?level=evensong&tune=2", "high D"),
    (fair.address, "B"),
  )
  tab = open_tab(address)
  expect tab.texts(css(".conductor h2")) == ["Tonight you have the {name} bell."]
  expect tab.name_of(css(".stage")) == "A handbell choir, with an empty place at the {name} bell"
}

test "a level without calls says which patterns can owe a note" {
  (query, patterns) = each(
    ("evensong&tune=1", "a climb of one step or a turn upside down"),
    ("evensong&tune=2", "a climb of one step or a turn upside down"),
    ("midnight&tune=1", "a climb of one step, a climb of two steps or a turn upside down"),
  )
  expect open_tab("/?level={query}").texts(css(".patterns"))
    == ["Your notes come only from {patterns}."]
}

test "at Evensong a phrase that opens like a climb of two steps still owes nothing" {
  set_time_limit(120s)
  tab = open_tab("/?level=evensong&tune=2")
  var player = begin(tab, 520)
  player.ring_on([60.0])
  expect tab.count(css(".rung")) == 0 and tab.count(css(".stray")) == 1
  player.ring_on([70.0])
  expect tab.count(css(".rung")) == 1 and tab.count(css(".stray")) == 1
}

table wording(pattern: Pattern) -> Str {
  :repeat => "a repeat"
  :climb  => "a climb of one step"
  :leap   => "a climb of two steps"
  :flip   => "a turn upside down"
}

test "wherever there are no calls, the start screen names just the patterns that do owe notes" {
  set_time_limit(120s)
  level = each(Level.all)
  var owing = Set<Pattern>()
  for seed in 1..=100 {
    tune = composer.compose(level, seed)
    for phrase in tune.phrases {
      if phrase.melody.has(tune.bell) and phrase.link is some(link) { owing.add(link.pattern) }
    }
  }

  for seed in 1..=4 {
    screen = open_tab("/?level={level.name}&tune={seed}").screen()
    for pattern in Pattern.all {
      expect screen.contains(wording(pattern)) == (owing.has(pattern) and not level.has_calls)
    }
  }
}
