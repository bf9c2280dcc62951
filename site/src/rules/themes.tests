import ./helpers { melody_of }

test "every theme opens with two different notes, and has a rest inside it" (seed: u32) {
  var rng = random.new(seed)
  for melody in invent(edit rng) {
    expect melody.notes[1] is not none and melody.notes[1] != melody.notes[0]
    expect melody.notes[2..6].has(none) and melody.notes[6] is not none
  }
}

test "the best chord is the one that the strong beats spell" {
  expect chords_for(melody_of("0 1 2 . 4 3 2 ."))[0] == 0
  expect chords_for(melody_of("5 6 7 . 9 8 7 ."))[0] == 5
}

test "a run from F to B is less charming than the same run from C" {
  expect charm(melody_of("3 4 6 . 7 6 5 .")) < charm(melody_of("0 1 3 . 4 3 2 ."))
}
