// A tune's one go for stars, and the diary that keeps them.
import json
import test_tabs { css, open_blank_tab, open_tab, wait }
import ./helpers {
  Interruption, SilentSpeaker, begin, cut_short, fair, follow, midnight, play, score_after,
  stars_by_level, stars_shown,
}
import ./rules/diary { Diary }
import ./sound/speaker { Speaker }

with test_tabs, Speaker = SilentSpeaker {}

fn diary_of(entries: [Str]) -> Text { `{"entries":[` + entries.join(",") + "]}" }

const next_is_practice = "This tune has had its one go for stars, so your next go is practice."
const stars_not_kept = "Another go at this tune was the one for stars, so these aren’t kept."

test "stars outlast a reload, and the first screen then offers the next level" {
  tab = score_after(fair.owed[..4])
  tab.click("On to The Belfry Stairs")
  expect tab.address().starts_with("/?level=belfry&")
  tab.visit("/")
  expect stars_by_level(tab) == [0, 0, 2, 0, 0, 0]
  tab.click("Take the empty place")
  expect tab.address().starts_with("/?level=belfry&")
}

test "two stars make the next level the suggested one, and one star doesn't" {
  set_time_limit(120s)
  (rung, suggested) = each((4, "The Belfry Stairs"), (3, "First Rehearsal"))
  tab = score_after(fair.owed[..rung])
  tab.click("Levels")
  expect tab.texts(css(".suggested strong")) == [suggested]
}

test "the last level has none after it, so it's offered again" {
  set_time_limit(120s)
  tab = score_after(midnight.owed, midnight)
  expect tab.texts(css(".choices button")) == ["A new tune", "This tune again", "Copy a link"]
  expect tab.texts(css(".choices .primary")) == ["A new tune"]
  tab.click("Levels")
  expect stars_by_level(tab) == [0, 0, 0, 0, 0, 3]
  expect tab.texts(css(".suggested strong")) == ["Midnight Concert"]
}

test "a tune whose score has been seen is only practice, even after a reload" {
  set_time_limit(120s)
  tab = score_after(fair.owed[..3])
  expect tab.count(css(".practice")) == 0
  expect tab.texts(css(".choices .primary")) == ["A new tune"]
  tab.reload()
  play(tab, fair.owed)
  expect stars_shown(tab) == "3 of 3 stars"
  expect tab.count(css(".practice")) == 1
  expect tab.texts(css(".choices .primary")) == ["A new tune"]
  tab.click("Levels")
  expect stars_by_level(tab) == [0, 0, 1, 0, 0, 0]
}

test "tabs that play at once each keep their own tune's stars, and one tune counts once" {
  set_time_limit(120s)
  tabs = [1, 1, 3].map(tune => open_tab("/?level=fair&tune={tune}"))
  for tab in tabs {
    tab.set_frame_rate(2)
    tab.press("space")
  }

  wait(70s)
  expect tabs.all(tab => tab.count(css(".sheet")) == 1)
  expect tabs[..2].sum(tab => tab.count(css(".practice"))) == 1
  expect tabs[2].count(css(".practice")) == 0
  kept = json.decode<Diary>(tabs[0].stored(:local, "diary") else "")
  expect kept.entries.map(entry => entry.seed).sorted() == [1, 3]
}

test "the score is revealed even if the stars can't be saved" {
  var player = begin(open_tab(fair.address), frame_rate: 10)
  player.tab.set_storage_full(true)
  player.wait_until(fair.end)
  expect player.tab.count(css(".sheet li")) == 11
  expect player.tab.is_visible("Your last go couldn’t be saved on this device.")
}

test "any level can be chosen, even if what was saved is damaged" {
  tab = open_blank_tab()
  tab.store(:local, "diary", `{"entries":[{"level":"fair","seed":1,"stars":9}]}`)
  tab.visit("/")
  expect stars_by_level(tab) == [0, 0, 0, 0, 0, 0]
  tab.click(css(".levels button", showing: "Midnight Concert"))
  expect tab.address().starts_with("/?level=midnight&")
}

test "entries that can't be read count for nothing, and stay in the diary beside those that can" {
  entries = [
    `{"level":"mirror","seed":1,"stars":3}`,
    `{"level":"dawn","seed":4,"stars":2}`,
    `{"level":"belfry","seed":1,"stars":9}`,
  ]
  home = open_blank_tab()
  home.store(:local, "diary", diary_of(entries))
  home.visit("/")
  expect stars_by_level(home) == [0, 3, 0, 0, 0, 0]
  tab = score_after(fair.owed)
  tab.visit("/")
  expect stars_by_level(tab) == [0, 3, 3, 0, 0, 0]
  expect tab.stored(:local, "diary") == diary_of(entries + [`{"level":"fair","seed":1,"stars":3}`])
}

test "a diary with no list of entries is set aside whole" {
  set_time_limit(120s)
  damaged = each(`{"entries":[{"level":"mirror",`, `{"entries":{"mirror":3}}`, `{"mirror":3}`)
  open_blank_tab().store(:local, "diary", damaged)
  tab = score_after([])
  expect tab.stored(:local, "diary.unread") == damaged
  expect tab.stored(:local, "diary") == diary_of([`{"level":"fair","seed":1,"stars":0}`])
}

test "after a go that rang a note and was stopped, a perfect go is only practice" {
  set_time_limit(120s)
  var player = begin(open_tab(fair.address), frame_rate: 10)
  tab = player.tab
  player.ring_on([26.0])
  player.wait_until(34.0)
  tab.press("escape")
  stopped_screen = tab.screen()
  expect tab.is_visible("The choir has stopped.") and tab.count(css(".sheet")) == 0
  play(tab, fair.owed)
  expect stars_shown(tab) == "3 of 3 stars"
  expect tab.texts(css(".choices button")) == ["A new tune", "This tune again", "Copy a link"]
  expect tab.texts(css(".practice")) == [stars_not_kept]
  expect stopped_screen.contains(next_is_practice) and stopped_screen.contains("[A new tune]")
  tab.click("Levels")
  expect stars_by_level(tab) == [0, 0, 0, 0, 0, 0]
}

test "however a go is cut short, the next keeps stars just if that one had no counted press" {
  set_time_limit(120s)
  way = each(Interruption.all)
  (beats, stars) = each((List<F64>(), 3), ([3.0], 0))
  var player = begin(open_tab(fair.address))
  player.ring_on(beats)
  cut_short(player.tab, way)
  wait(10s)
  tab = open_tab(fair.address)
  play(tab, fair.owed)
  expect stars_shown(tab) == "3 of 3 stars"
  tab.click("Levels")
  expect stars_by_level(tab)[2] == stars
}

test "of goes that overlap, the one for stars is the first to have a counted press" {
  set_time_limit(120s)
  first = each(0, 1)
  tabs = [0, 1].map(_ => open_tab(fair.address))
  for tab in tabs { tab.press("space") }
  var player = follow(tabs[first])
  player.wait_until(0.0)
  for tab in tabs { tab.set_frame_rate(2) }

  // The first rings a stray, and then both ring every note.
  player.ring_on([3.0])
  for beat in fair.owed {
    player.wait_until(beat)
    for tab in tabs { tab.press("space") }
  }

  player.wait_until(fair.end)
  expect stars_shown(tabs[1 - first]) == "3 of 3 stars"
  expect stars_by_level(open_tab("/"))[2] == 2
  expect [first, 1 - first].map(at => tabs[at].count(css(".practice"))) == [0, 1]
}

test "a go with only free presses costs nothing, and practice doesn't lower the stars" {
  set_time_limit(120s)
  tab = open_tab(fair.address)
  tab.press("space")
  var player = follow(tab)
  player.ring_on([-4.0])
  tab.set_frame_rate(2)
  player.wait_until(58.0)
  tab.press("escape")
  expect tab.is_visible("The choir has stopped.") and not tab.screen().contains("practice")
  play(tab, fair.owed)
  expect stars_shown(tab) == "3 of 3 stars"
  expect tab.count(css(".practice")) == 0
  tab.click("This tune again")
  expect tab.is_visible(next_is_practice) and tab.is_visible("A new tune")
  begin(tab).ring_on([3.0])
  expect not tab.is_visible(next_is_practice)
  tab.press("escape")
  tab.click("Levels")
  expect stars_by_level(tab) == [0, 0, 3, 0, 0, 0]
}

test "a stray in a tab that's then closed makes just that tune practice in every other" {
  set_time_limit(120s)
  second = open_tab(fair.address)
  var player = begin(open_tab(fair.address), frame_rate: 10)
  expect not second.is_visible(next_is_practice)
  player.ring_on([3.0])

  // Nothing is left to be saved as the tab closes.
  expect second.is_visible(next_is_practice)
  cut_short(player.tab, :closing)
  play(second, fair.owed)
  expect stars_shown(second) == "3 of 3 stars"
  expect second.texts(css(".practice")) == [stars_not_kept]
  expect stars_by_level(open_tab("/")) == [0, 0, 0, 0, 0, 0]
  expect open_tab(fair.address).is_visible(next_is_practice)
  for other in ["/?level=fair&tune=2", "/?level=mirror&tune=1"] {
    expect not open_tab(other).screen().contains("practice")
  }
}

test "a tab that hasn't heard of another's go still keeps no stars" {
  set_time_limit(120s)
  tab = open_tab(fair.address)
  kept = diary_of([`{"level":"fair","seed":1,"stars":0}`])
  tab.store(:local, "diary", kept, is_heard: false)
  play(tab, fair.owed)
  expect stars_shown(tab) == "3 of 3 stars"
  expect tab.texts(css(".practice")) == [stars_not_kept] and tab.stored(:local, "diary") == kept
}

test "in place of practice, a click or either key gives a new tune of the level" {
  tab = open_tab(fair.address)
  tab.store(:local, "diary", diary_of([`{"level":"fair","seed":1,"stars":0}`]))
  key = each(none, some("enter"), some("space"))
  if key is some(name) { tab.press_in("A new tune", name) } else { tab.click("A new tune") }
  expect tab.address().starts_with("/?level=fair&") and tab.address() != fair.address
  expect tab.is_focused("Ring to begin") and not tab.is_visible(next_is_practice)
}

test "a go that couldn't be saved still counts in its own tab, which says so as the choir stops" {
  var player = begin(open_tab(fair.address), frame_rate: 10)
  player.tab.set_storage_full(true)
  player.ring_on([3.0])
  expect not player.tab.screen().contains("be saved")
  player.tab.press("escape")
  expect player.tab.is_visible("Your last go couldn’t be saved on this device.")
  expect player.tab.is_visible(next_is_practice)
}
