// Short ways to write keys and words in tests, and checks that several modules' tests share.
import ./app { App }
import ./corpus { Corpus }
import ./keypad { Key }
import ./lexicon { Lexicon }
import ./model { Odds }
import ./sentence { Sentence }
import ./word { Word }
import ./wording

pub fn keys_for(typed: Str) -> List<Key> {
  typed.char_list().map(char => keypad.pressed_by(char) else panic("no key types {char}"))
}

pub fn word_for(text: Str) -> Word { Word.parse(text) else panic("{text} isn't a word") }

pub fn text_of(words: [Word]) -> Text { words.map(each => each.text()).join(" ") }

pub fn lexicon_of(text: Str) -> Lexicon { Lexicon.new(Corpus.of(text)) }

// These share their keys: good, home, gone and hood; book, cook and cool; cat and bat; go and in;
// he and if.
pub const small_text = """
  Good dog. Good dog. Good book. Home is best. Home is where the cat is. Go home. Go home.
  The cook is in. The cat is cool. The cat is in the hood. The bat has gone. He is in.
  If the cook has gone, he is home.
  """

pub fn small_lexicon() -> Lexicon { lexicon_of(small_text) }

// Presses the keys for these words, one at a time.
pub fn sentence_for(known: Lexicon, typed: Str) -> Sentence {
  var typing = Sentence.new()
  for at, each in typed.words().list() {
    for position, key in keys_for(each) {
      typing.revise(known, at, if position == 0 { :start(key) } else { :extend(key) })
    }
  }

  typing
}

pub fn notice_of(state: App) -> Text {
  if state.feedback.notice is some(notice) { wording.text_of(notice) } else { "" }
}

pub fn total_surprise(known: Lexicon, words: [Word]) -> Int {
  var total = 0
  for at, next in words { total += known.surprise(words.get(at - 1), next) }
  total
}

pub fn every_reading(choices: [List<Word>]) -> List<List<Word>> {
  [first, ..] = choices else return [[]]
  every_reading(choices[1..]).flat_map(rest => first.map(one => [one] + rest))
}

// The program rounds a surprise to a whole thousandth of a bit, and floats add a little to that.
const rounding_error = 0.501

// Compares what's offered for a word's keys, its uses, and its odds after each of some other words,
// where "." is the start of a sentence.
pub fn check_against_model(known: Lexicon, odds: Odds, next: Str, after_each: [Str]) {
  wanted = word_for(next)
  offers = known.offers(wanted.keys()).filter(offer => known.knows(offer))
  expect offers.map(offer => offer.text().lower_ascii()) == odds.words_for(model.digits_of(next))
  expect known.uses(wanted) == odds.uses(next)
  for previous in after_each {
    exact = -1000.0 * odds.chance(previous, next).log2()
    expect (F64(known.surprise(Word.parse(previous), wanted)) - exact).abs() < rounding_error
  }
}
