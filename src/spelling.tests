import ./helpers { sentence_for, small_lexicon, word_for }

fn spelling_of(typed: Str) -> Spelling {
  Spelling.new(sentence_for(small_lexicon(), typed).slots[0])
}

test "a letter turns through those on its key, in both directions" {
  var draft = spelling_of("7"), seen = ""
  for step in [1, 1, 1, 1, -1] {
    draft.turn(step)
    seen.add(draft.word.text())
  }

  expect seen == "pqrsr"
}

test "a letter of another key is refused" {
  var draft = spelling_of("364")
  draft.choose('f')
  expect draft.choose('a') fails Slip.not_on_key(:six)
  expect draft.word == word_for("fog") and draft.at == 1
}

test "apostrophes go between letters, and make the same word in any order" {
  var draft = spelling_of("364")
  for step in [0, 2, -1] {
    draft.move(step)
    draft.toggle_apostrophe()
  }

  expect draft.word == word_for("d'o'g")
  draft.toggle_apostrophe()
  expect draft.word == word_for("do'g")
}
