import ./helpers { keys_for, word_for }

test "words that share their keys" {
  expect word_for(each("good", "home", "gone", "hoof")).keys() == keys_for("4663")
}

test "an apostrophe takes no key" {
  expect word_for("we'll").keys() == word_for("well").keys()
  expect word_for("we'll") != word_for("well")
}

test "quotation marks around a word aren't part of it" {
  expect word_for("'rock'n'roll'").text() == "rock'n'roll"
}

test "what can't be typed isn't a word" {
  expect Word.parse(each("", "''", "r2d2", "two words", "дом")) is none
}

test "only I and the start of a sentence have a capital" {
  expect ["i", "i'm", "IT'S", "Ice"].map(text => word_for(text).text())
    == ["I", "I'm", "it's", "ice"]
  expect word_for("ice").text(is_capitalized: true) == "Ice"
}
