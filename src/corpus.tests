import ./helpers { keys_for, word_for }

const sample = "Good dog. Go home, dog! Go home; good morning. Go on home."

test "words are counted whatever their case" {
  corpus = Corpus.of(sample)
  expect corpus.word_count() == 12 and corpus.vocabulary_size() == 6
  expect corpus.count(word_for("good")) == 2 and corpus.count(word_for("cat")) == 0
}

test "pairs are counted within a sentence" {
  corpus = Corpus.of(sample)
  expect corpus.pair(word_for("go"), word_for("home")) == PairCount { seen: 2, out_of: 3, kinds: 2 }
  expect corpus.pair(none, word_for("go")) == PairCount { seen: 3, out_of: 4, kinds: 2 }
  expect corpus.pair(word_for("dog"), word_for("go")).seen == 0
  expect corpus.pair(word_for("home"), word_for("good")).seen == 0
  expect corpus.pair(word_for("cat"), word_for("go")) == PairCount { seen: 0, out_of: 0, kinds: 0 }
}

test "keys find their words, commonest first" {
  corpus = Corpus.of(sample)
  expect corpus.words_for(keys_for("4663")) == [word_for("home"), word_for("good")]
  expect corpus.words_for(keys_for("466")).is_empty()
}

test "the nearest word shares the most keys" {
  corpus = Corpus.of(sample)
  expect corpus.nearest(keys_for("39")) == word_for("dog")
  expect corpus.nearest(keys_for("66799")) == word_for("morning")
  expect corpus.nearest(keys_for("466")) == word_for("home")
  expect corpus.nearest(keys_for("9")) is none
}
