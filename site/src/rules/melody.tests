import ./helpers { melody_of }

test "each pattern moves the notes and keeps the rests" {
  theme = melody_of("4 5 7 . 3 4 5 .")
  expect theme.varied(:repeat) == theme
  expect theme.varied(:climb) == melody_of("5 6 8 . 4 5 6 .")
  expect theme.varied(:leap) == melody_of("6 7 9 . 5 6 7 .")
  expect theme.varied(:flip) == melody_of("4 3 1 . 5 4 3 .")
}

test "a melody can't run off either end of the choir" {
  expect melody_of("9 10 . . 9 8 9 .").varied(:climb) is not none
  expect melody_of("9 10 . . 9 8 9 .").varied(:leap) is none
  expect melody_of("1 2 3 . 2 1 2 .").varied(:flip) is none
}

test "a melody may begin like a variation without being one" {
  theme = melody_of("4 5 7 . 3 4 5 .")
  other = melody_of("5 6 8 . 4 5 6 6")
  expect other.begins_like(theme, :climb, 7)
  expect not other.follows(theme, :climb)
}

test "a variation follows its source by its own pattern alone" (used: Pattern, guess: Pattern) {
  theme = melody_of("4 5 7 . 3 4 5 .")
  variation = theme.varied(used) else panic("it's in range")
  expect variation.follows(theme, guess) == (guess == used)
}
