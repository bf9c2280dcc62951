import test_tabs { BrowserTab, css, open_tab, wait }
import ./helpers {
  Interruption, SilentSpeaker, begin, choir_bells, cut_short, fair, fair_notes, follow, midnight,
  play, score_after,
}
import ./rules/choir { Sound }
import ./rules/composer
import ./rules/levels { Level }
import ./rules/melody { Pattern }
import ./sound/speaker { Speaker }

with test_tabs, Speaker = SilentSpeaker {}

test "the choir waits for the player's first ring" {
  tab = open_tab(fair.address)
  wait(10s)
  expect tab.is_visible("Tonight you have the B bell.") and tab.is_focused("Ring to begin")
  expect tab.texts(css(".place.yours")) == ["B"]
  expect Speaker.schedule.calls.is_empty()
}

test "the choir rings every note on its beat, except the player's" {
  _ = score_after([])
  var expected = List<(Int, Int)>()
  for beat, mark in fair_notes.replace(" ", "").bytes {
    if mark.to_digit(16) is some(pitch) and pitch != 6 { expected.push((Int(pitch), 540 * beat)) }
  }

  for pitch in [0, 2, 4, 7] { expected.push((pitch, 540 * 88)) }
  expect choir_bells(Speaker.schedule.calls.map(call => (call.args.sound, call.args.time)))
    == expected

  // The missing bell sounded just once, when the player rang it to begin.
  expect Speaker.play_now.calls.map(call => call.args.sound) == [:bell(6)]
}

test "the conductor calls each phrase, and the beads keep count" {
  var player = begin(open_tab(fair.address), frame_rate: 10)
  var calls = List<Text>()
  for phrase in 0..11 {
    player.wait_until(8.0 * F64(phrase) + 2.5)
    calls += player.tab.texts(css(".conductor h2"))
    expect player.tab.texts(css("[aria-current]")) == ["{phrase + 1}"]
    expect player.tab.count(css(".progress .lit")) == 3
  }

  (theme, flip, climb) =
    ("A new theme. Remember it.", "The same, upside down.", "The same, a step higher.")
  expect calls
    == [theme, flip, climb, climb, theme, climb, flip, theme, flip, climb, "Phrase 1 again."]
}

test "a screen reader is told of a second climb, though its call is the same as the first's" {
  var player = begin(open_tab(fair.address))
  player.wait_until(18.0)
  first = player.tab.texts(css(".conductor [aria-live]"))
  player.wait_until(26.0)
  expect player.tab.texts(css(".conductor [aria-live]")) != first
}

test "each phrase gives a screen reader something new to say, with the whole of its call" {
  set_time_limit(120s)
  level = each(Level.all)
  tab = open_tab("/?level={level.name}&tune=2")
  var player = begin(tab, level.beat_length)
  region = css(".conductor [aria-live]")
  var spoken = ""
  for phrase in 0..tab.count(css(".progress li")) {
    player.wait_until(F64(8 * phrase + 2))
    expect tab.texts(region) != [spoken]
    spoken = tab.texts(region)[0]
    expect spoken.ends_with(tab.texts(css(".conductor h2"))[0])
  }
}

test "on The Belfry Stairs the conductor tells a climb from a leap" {
  tab = open_tab("/?level=belfry&tune=1")
  tab.set_frame_rate(2)
  tab.press("space")
  wait(9s)
  expect tab.texts(css(".conductor h2")) == ["The same, a step higher."]
  wait(4s)
  expect tab.texts(css(".conductor h2")) == ["The same, two steps higher."]
  wait(1s)
  bells = choir_bells(Speaker.schedule.calls.map(call => (call.args.sound, call.args.time)))
  expect bells.map(((pitch, _)) => pitch) == [0, 1, 2, 0, 1, 0, 1, 2, 3, 1, 2, 1, 3, 4, 5, 3, 4, 3]
  expect bells.last() == (3, 500 * 22)
}

test "the calls go at the fifth level, and the lights at the sixth" {
  levels: List<Text> = ["rehearsal", "mirror", "fair", "belfry", "evensong", "midnight"]
  number = each(1..=6)
  tab = open_tab("/?level={levels[number - 1]}&tune=1")
  tab.set_frame_rate(2)
  tab.press("space")
  wait(5s)
  expect tab.is_visible("A new theme. Remember it.") == (number < 5)
  expect (tab.count(css(".light")) > 0) == (number < 6)
}

test "an owed note looks like a rest, with no bell raised and no new light" {
  var player = begin(open_tab(fair.address), frame_rate: 10)
  player.wait_until(25.3)
  expect player.tab.texts(css(".place.sounding")) == ["A"]
  screen = player.tab.screen()
  for beat in [26.3, 27.3] {
    player.wait_until(beat)
    expect player.tab.count(css(".place.sounding")) == 0 and player.tab.screen() == screen
    expect lit_places(player.tab).last() == 5
  }
}

test "at Evensong the conductor gives nothing away" {
  tab = open_tab("/?level=evensong&tune=1")
  tab.press("space")
  wait(9s)
  expect tab.texts(css(".conductor h2")) == ["Phrase 2"]
}

test "ringing each owed note is a perfect performance, and the count-in is free" {
  tab = open_tab(fair.address)
  tab.press("space")
  var player = follow(tab)
  player.wait_until(-4.0)
  tab.click("Ring")
  tab.set_frame_rate(10)
  player.ring_on(fair.owed)
  player.wait_until(fair.end)
  expect tab.texts(css(".tally")) == ["You rang 6 of your 6 notes, with no stray rings."]
}

test "a double press, a rest and someone else's note are all stray" {
  tab = score_after([26.0, 26.1, 27.0, 28.0, 50.0])
  expect tab.texts(css(".tally")) == ["You rang 2 of your 6 notes, with 3 stray rings."]
}

test "an interrupted tune reveals nothing, and starts again with a clean slate" {
  set_time_limit(120s)
  var player = begin(open_tab(fair.address), frame_rate: 10)
  player.ring_on([3.0, 26.0])
  cut_short(player.tab, each(Interruption.escape, :hiding))
  sounds = Speaker.schedule.calls.size
  wait(2m)
  expect player.tab.is_visible("The choir has stopped.") and player.tab.count(css(".tally")) == 0
  expect Speaker.hush.calls.size == 1 and Speaker.schedule.calls.size == sounds
  play(player.tab, [30.0])
  expect player.tab.texts(css(".tally")) == ["You rang 1 of your 6 notes, with no stray rings."]
}

test "leaving in the middle of a tune silences it, and the next tune is a new one" {
  set_time_limit(120s)
  tab = open_tab("/")
  tab.click("Take the empty place")
  first = tab.address()
  tab.click("Ring to begin")
  wait(5s)
  if each(true, false) { tab.back() } else { tab.click("Levels") }
  sounds = Speaker.schedule.calls.size
  wait(5s)
  expect Speaker.hush.calls.size == 1 and Speaker.schedule.calls.size == sounds
  tab.click("Take the empty place")
  expect tab.address() != first and tab.is_visible("Ring to begin")
}

test "a level's tunes are numbered up to 99,999" {
  expect open_tab("/?level=fair&tune=99999").is_visible("The Village Fair, tune 99999")
  expect open_tab("/?level=fair&tune=100000").texts(css("h1")) == ["The Missing Handbell"]
}

test "an address that names no tune shows the first screen" {
  tab = open_tab(
    each("/?level=fair", "/?level=opera&tune=1", "/?level=fair&tune=0", "/?level=fair&tune=x")
  )
  expect tab.texts(css("h1")) == ["The Missing Handbell"]
}

// The ringers that the choir's lights are above, oldest first.
fn lit_places(tab: BrowserTab) -> List<Int> {
  List.filled_by(tab.count(css(".light")), at => {
    across = tab.attribute(css(".light:nth-of-type({at + 1}) .core"), "cx") else ""
    ((across.replace("%", "").to_float() else -1.0) * 0.12).floor().to_int() else -1
  })
}

test "lights rise from the notes that have sounded, and never from one that's missed or to come" {
  var player = begin(open_tab(fair.address), frame_rate: 10)
  player.wait_until(4.5)
  expect lit_places(player.tab) == [2, 1, 0, 1]
  player.wait_until(28.5)
  expect lit_places(player.tab) == [4, 3, 3, 4, 3, 4, 5, 4, 4, 5, 4, 5, 5]
  expect player.tab.count(css(".rung")) == 0
  player.ring_on([30.0, 31.0, 32.0])
  expect player.tab.count(css(".rung")) == 1 and player.tab.count(css(".stray")) == 2
}

test "there are no lights at midnight" {
  tab = open_tab(midnight.address)
  tab.press("space")
  wait(5s)
  expect tab.is_visible("Phrase 1") and tab.count(css(".light")) == 0
}

test "a light is half way up after nine beats" {
  var player = begin(open_tab(fair.address), frame_rate: 10)
  player.wait_until(9.0)
  height = player.tab.attribute(css(".light:nth-of-type(1) .core"), "cy") else ""
  expect height.starts_with("45")
}

test "the bell that sounds is the one that this tune leaves out" {
  tab = open_tab("/?level=fair&tune=3")
  expect tab.is_visible("Tonight you have the high D bell.")
  expect tab.count(css(".place.yours:nth-child(9)")) == 1
  tab.press("space")
  expect Speaker.play_now.calls.map(call => call.args.sound) == [:bell(8)]
}

test "the button is judged as it goes down, however long it's held" {
  set_time_limit(120s)
  var player = begin(open_tab(fair.address))
  player.tab.hover("Ring")
  player.wait_until(26.0)
  player.tab.pointer_down()
  player.wait_until(27.0)
  player.tab.pointer_up()
  expect player.tab.count(css(".rung")) == 1 and player.tab.count(css(".stray")) == 0
}

// No step here sends a screen reader's bare click, so test/listen.mjs tries that.
type Input = space | held_space_elsewhere | enter | mouse | finger

test "each way of ringing makes one press, which is judged at its own moment" {
  set_time_limit(120s)
  input = each(Input.all)
  var player = begin(open_tab(fair.address))
  tab = player.tab

  // One press is almost too early and the other almost too late, so a shift either way loses one.
  for beat in [25.65, 30.35] {
    player.wait_until(beat)
    match input {
      :space => tab.press_in("Ring", "space")
      :held_space_elsewhere => {
        tab.focus("Levels")
        tab.key_down("space")
        tab.key_repeat("space")
        tab.key_up("space")
      }
      :enter => tab.press_in("Ring", "enter")
      :mouse => tab.click("Ring")
      :finger => tab.tap("Ring")
    }
  }

  expect tab.count(css(".rung")) == 2 and tab.count(css(".stray")) == 0
  expect Speaker.play_now.calls.map(call => call.args.sound) == [:bell(6), :bell(6), :bell(6)]
}

test "two fingers at once earn one note and one stray" {
  set_time_limit(120s)
  var player = begin(open_tab(fair.address))
  player.wait_until(26.0)
  for finger in [1, 2] {
    player.tab.finger_down("Ring", 30.0 * F64(finger), 20.0, finger: finger)
  }

  for finger in [1, 2] { player.tab.finger_up(finger: finger) }
  expect player.tab.count(css(".rung")) == 1 and player.tab.count(css(".stray")) == 1
}

test "the choir stops if the page freezes for long enough to lose a note" {
  player = begin(open_tab(fair.address), frame_rate: 10)
  player.tab.set_frame_rate(1)
  wait(3s)
  expect player.tab.is_visible("The choir has stopped.") and Speaker.hush.calls.size == 1
}

// A phone allows no sound for as long as the finger that began the tune is held down.
data BlockedSpeaker {}

BlockedSpeaker is Speaker {
  fn wake(self) {}
  fn latency(self) -> F64? { none }
  fn schedule(self, _sound: Sound, _time: F64) {}
  fn play_now(self, _sound: Sound) {}
  fn hush(self) {}
}

test "the choir says that it's waiting for the sound, and can be stopped meanwhile"
    with Speaker = BlockedSpeaker {} {
  tab = open_tab(fair.address)
  tab.set_frame_rate(2)
  tab.press("space")
  wait(500ms)
  expect tab.is_visible("Bells up…")
  wait(70s)
  expect tab.is_visible("Waiting for your sound…") and Speaker.schedule.calls.is_empty()
  tab.press("escape")
  expect tab.is_visible("The choir has stopped.")
}

test "presses are judged at the level's own speed" {
  set_time_limit(120s)
  tab = score_after(midnight.owed, midnight)
  expect tab.texts(css(".tally")) == ["You rang 7 of your 7 notes, with no stray rings."]
}

test "the player's bell has a name of its own, for the eye and for a screen reader" {
  (address, name) = each(
    ("/?level=rehearsal&tune=1", "high C"),
    ("/?level=evensong&tune=2", "high D"),
    (fair.address, "B"),
  )
  tab = open_tab(address)
  expect tab.texts(css(".conductor h2")) == ["Tonight you have the {name} bell."]
  expect tab.name_of(css(".stage")) == "A handbell choir, with an empty place at the {name} bell"
}

test "a level without calls says which patterns can owe a note" {
  (query, patterns) = each(
    ("evensong&tune=1", "a climb of one step or a turn upside down"),
    ("evensong&tune=2", "a climb of one step or a turn upside down"),
    ("midnight&tune=1", "a climb of one step, a climb of two steps or a turn upside down"),
  )
  expect open_tab("/?level={query}").texts(css(".patterns"))
    == ["Your notes come only from {patterns}."]
}

test "at Evensong a phrase that opens like a climb of two steps still owes nothing" {
  set_time_limit(120s)
  tab = open_tab("/?level=evensong&tune=2")
  var player = begin(tab, 520)
  player.ring_on([60.0])
  expect tab.count(css(".rung")) == 0 and tab.count(css(".stray")) == 1
  player.ring_on([70.0])
  expect tab.count(css(".rung")) == 1 and tab.count(css(".stray")) == 1
}

table wording(pattern: Pattern) -> Str {
  :repeat => "a repeat"
  :climb  => "a climb of one step"
  :leap   => "a climb of two steps"
  :flip   => "a turn upside down"
}

test "wherever there are no calls, the start screen names just the patterns that do owe notes" {
  set_time_limit(120s)
  level = each(Level.all)
  var owing = Set<Pattern>()
  for seed in 1..=100 {
    tune = composer.compose(level, seed)
    for phrase in tune.phrases {
      if phrase.melody.has(tune.bell) and phrase.link is some(link) { owing.add(link.pattern) }
    }
  }

  for seed in 1..=4 {
    screen = open_tab("/?level={level.name}&tune={seed}").screen()
    for pattern in Pattern.all {
      expect screen.contains(wording(pattern)) == (owing.has(pattern) and not level.has_calls)
    }
  }
}
