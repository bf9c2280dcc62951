// Which tune an address opens, and the link that's sent to a friend.
import test_tabs { css, open_tab }
import ./helpers { SilentSpeaker, fair, score_after }
import ./sound/speaker { Speaker }

with test_tabs, Speaker = SilentSpeaker {}

test "a level's tunes are numbered up to 99,999" {
  expect open_tab("/?level=fair&tune=99999").is_visible("The Village Fair, tune 99999")
  expect open_tab("/?level=fair&tune=100000").texts(css("h1")) == ["The Missing Handbell"]
}

test "an address that names no tune shows the first screen" {
  tab = open_tab(
    each("/?level=fair", "/?level=opera&tune=1", "/?level=fair&tune=0", "/?level=fair&tune=x")
  )
  expect tab.texts(css("h1")) == ["The Missing Handbell"]
}

// test/lacking.mjs has the browser that refuses to copy it.
test "a copied link gives a friend the same tune, without its score" {
  tab = score_after([])
  tab.click("Copy a link")
  expect tab.is_visible("Copied. A friend who opens it gets this tune, without the score.")
  link = tab.copied() else ""
  expect link.starts_with("http") and link.ends_with(fair.address)
  friend = open_tab(fair.address, browser: "friend")
  expect friend.texts(css("h1")) == tab.texts(css("h1")) and friend.count(css(".sheet")) == 0
}
