import ./corpus
import ./helpers { every_reading, keys_for, small_lexicon, text_of, total_surprise }

fn choices_for(known: Lexicon, typed: Str) -> List<List<Word>> {
  typed.words().map(each => known.offers(keys_for(each)))
}

fn read_keys(typed: Str) -> Text {
  known = small_lexicon()
  text_of(likeliest(known, choices_for(known, typed)))
}

test "a later word changes the reading of an earlier one" {
  expect read_keys("4663") == "good"
  expect read_keys("4663 47") == "home is"
  expect read_keys("4663 364") == "good dog"
}

test "an earlier word changes the reading of a later one" {
  expect read_keys("46 4663") == "go home"
  expect read_keys("427 4663") == "has gone"
}

type Typed = good | book | cat | go | he | the | has | zzz
type ShortSentence = List<Typed> where it.size <= 5

test "no other reading is likelier" (typed: ShortSentence) {
  known = small_lexicon()
  choices = choices_for(known, typed.map(each => each.name).join(" "))
  least = every_reading(choices).map(words => total_surprise(known, words)).min()
  expect total_surprise(known, likeliest(known, choices)) == least
}

test "the built-in text reads everyday sentences" {
  known = helpers.lexicon_of(corpus.village_text)
  for meant in [
    "good",
    "home is",
    "gone are the days",
    "if you go home I will call you",
    "the cook is in the kitchen",
    "the cows are in the road",
    "I don't want to go to bed",
    "she gave me a kiss",
  ] {
    expect text_of(likeliest(known, choices_for(known, meant.replace("'", "")))) == meant
  }
}
