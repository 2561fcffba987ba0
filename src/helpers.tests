// Short ways to write keys and words in tests.
import ./app { App }
import ./corpus { Corpus }
import ./keypad { Key }
import ./lexicon { Lexicon }
import ./sentence { Sentence }
import ./word { Word }
import ./wording

pub fn keys_for(typed: Str) -> List<Key> {
  typed.char_list().map(char => keypad.pressed_by(char) else panic("no key types {char}"))
}

pub fn word_for(text: Str) -> Word { Word.parse(text) else panic("{text} isn't a word") }

pub fn text_of(words: [Word]) -> Text { words.map(each => each.text()).join(" ") }

pub fn lexicon_of(text: Str) -> Lexicon { Lexicon.new(Corpus.of(text)) }

// These share their keys: good, home, gone and hood; book, cook and cool; cat and bat; go and in;
// he and if.
pub const small_text = """
  Good dog. Good dog. Good book. Home is best. Home is where the cat is. Go home. Go home.
  The cook is in. The cat is cool. The cat is in the hood. The bat has gone. He is in.
  If the cook has gone, he is home.
  """

pub fn small_lexicon() -> Lexicon { lexicon_of(small_text) }

// Presses the keys for these words, one at a time.
pub fn sentence_for(known: Lexicon, typed: Str) -> Sentence {
  var typing = Sentence.new()
  for at, each in typed.words().list() {
    for position, key in keys_for(each) {
      typing.revise(known, at, if position == 0 { :start(key) } else { :extend(key) })
    }
  }

  typing
}

pub fn notice_of(state: App) -> Text {
  if state.feedback.notice is some(notice) { wording.text_of(notice) } else { "" }
}

pub fn total_surprise(known: Lexicon, words: [Word]) -> Int {
  var total = 0
  for at, next in words { total += known.surprise(words.get(at - 1), next) }
  total
}

pub fn every_reading(choices: [List<Word>]) -> List<List<Word>> {
  [first, ..] = choices else return [[]]
  every_reading(choices[1..]).flat_map(rest => first.map(one => [one] + rest))
}
