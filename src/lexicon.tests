import ./helpers { keys_for, lexicon_of, small_lexicon, text_of, word_for }

test "every known word for the keys is offered, commonest first" {
  expect text_of(small_lexicon().offers(keys_for("4663"))) == "home good gone hood"
}

test "a half-typed word shows as the start of a known one" {
  expect text_of(small_lexicon().offers(keys_for("wher"))) == "wher"
}

test "past the nearest word, a guess uses each key's commonest letter" {
  expect text_of(small_lexicon().offers(keys_for("dogs"))) == "dogs"
  expect text_of(lexicon_of("").offers(keys_for("23456789"))) == "aeilosty"
}

test "surprise follows the counts" {
  // With 5 words of 2 kinds, a has a chance of 4/8 by itself, b of 3/8 and any other word of 1/8.
  known = lexicon_of("a b. a b. a.")
  (a, b, other) = (word_for("a"), word_for("b"), word_for("z"))
  expect known.surprise(b, a) == 1000 and known.surprise(other, other) == 3000
  expect known.surprise(none, a) == 193  // (3 + 4/8) / 4
  expect known.surprise(a, b) == 337     // (2 + 3/8) / 3
  expect known.surprise(a, a) == 2585    // (0 + 4/8) / 3
}

test "a spelled word is offered first, and no word is offered twice" {
  var known = small_lexicon()
  for spelled in ["hoof", "good", "hoof", "gnu"] { known.learn(word_for(spelled)) }
  expect text_of(known.offers(keys_for("4663"))) == "hoof home good gone hood"
}
