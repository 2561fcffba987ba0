import random { Rng }
import ./helpers { check_against_model, keys_for, lexicon_of, small_lexicon, text_of, word_for }
import ./model { Odds, Piece }

test "every known word for the keys is offered, commonest first" {
  expect text_of(small_lexicon().offers(keys_for("4663"))) == "home good gone hood"
}

test "a half-typed word shows as the start of a known one" {
  expect text_of(small_lexicon().offers(keys_for("wher"))) == "wher"
}

test "past the nearest word, a guess uses each key's commonest letter" {
  expect text_of(small_lexicon().offers(keys_for("dogs"))) == "dogs"
  expect text_of(lexicon_of("").offers(keys_for("23456789"))) == "aeilosty"
}

test "surprise follows the counts" {
  // With 5 words of 2 kinds, a has a chance of 4/8 by itself, b of 3/8 and any other word of 1/8.
  known = lexicon_of("a b. a b. a.")
  (a, b, other) = (word_for("a"), word_for("b"), word_for("z"))
  expect known.surprise(b, a) == 1000 and known.surprise(other, other) == 3000
  expect known.surprise(none, a) == 193  // (3 + 4/8) / 4
  expect known.surprise(a, b) == 337     // (2 + 3/8) / 3
  expect known.surprise(a, a) == 2585    // (0 + 4/8) / 3
}

test "a spelled word is offered first, and no word is offered twice" {
  var known = small_lexicon()
  for spelled in ["hoof", "good", "hoof", "gnu"] { known.add_spelled(word_for(spelled)) }
  expect text_of(known.offers(keys_for("4663"))) == "hoof home good gone hood"
}

test "forgetting a word leaves her others in order, and the text's own" {
  var known = small_lexicon()
  for spelled in ["hoof", "goof", "good", "hone"] { known.add_spelled(word_for(spelled)) }
  for forgotten in ["hoof", "good", "home"] { known.forget(word_for(forgotten)) }
  expect text_of(known.offers(keys_for("4663"))) == "goof hone home good gone hood"
}

test "spelling a word that the text has leaves the odds alone" {
  var known = lexicon_of("a")
  before = known.surprise(none, word_for("b"))
  known.add_spelled(word_for("a"))
  expect known.surprise(none, word_for("b")) == before
}

type Spelled = good | hood | a | c

test "any text gives the model's words and odds" (pieces: List<Piece>, spelled: List<Spelled>) {
  var known = lexicon_of(model.prose_of(pieces)), odds = Odds.of(pieces)
  for own in spelled {
    known.add_spelled(word_for(own.name))
    odds.add_spelled(own.name)
  }

  words = ["good", "home", "gone", "hood", "go", "in", "well", "we'll", "a", "b", "c"]
  for next in words {
    check_against_model(known, odds, next, after_each: [".", "good", "hood", "in", "we'll", "a"])
  }
}

type Respelled = good | hood | hoof | goof | a | c

test "once a word is forgotten, the offers and the odds are as if she had never spelled it" (
  pieces: List<Piece>,
  steps: List<(Respelled, Bool)>,
) {
  var known = lexicon_of(model.prose_of(pieces)), spellings = List<Word>()
  var unspoiled = copy known
  for (own, is_forgotten) in steps {
    chosen = word_for(own.name)
    if is_forgotten {
      known.forget(chosen)
      spellings.retain(other => other != chosen)
    } else {
      known.add_spelled(chosen)
      spellings.push(chosen)
    }
  }

  for own in spellings { unspoiled.add_spelled(own) }
  expect known.spelled.keys() == unspoiled.spelled.keys()
  words = Respelled.all.map(own => word_for(own.name))
  for next in words {
    expect known.offers(next.keys()) == unspoiled.offers(next.keys())
    expect known.surprise(none, next) == unspoiled.surprise(none, next)
    for previous in words {
      expect known.surprise(previous, next) == unspoiled.surprise(previous, next)
    }
  }
}

fn sentences_of(texts: [Str]) -> List<List<Word>> {
  texts.map(text => text.words().map(each => word_for(each)))
}

test "a sentence of hers counts as if the text had it three more times" {
  var known = lexicon_of("a b. a b. a. c.")
  known.learn_from(sentences_of(["b a b"]))
  longer = lexicon_of("a b. a b. a. c. b a b. b a b. b a b.")
  (previous, next) = (Word.parse(each(".", "a", "b", "c", "z")), word_for(each("a", "b", "c", "z")))
  expect known.surprise(previous, next) == longer.surprise(previous, next)
  expect text_of(known.offers(keys_for("2"))) == "b a c" and known.uses(word_for("b")) == 2
}

test "a word that isn't known teaches nothing, and parts its neighbors as a number does" {
  var known = lexicon_of("a b. c.")
  known.learn_from(sentences_of(["z b z c", "z"]))
  longer = lexicon_of("a b. c." + " 1 b 1 c.".repeat(3))
  (previous, next) = (Word.parse(each(".", "b", "z")), word_for(each("a", "b", "c", "z")))
  expect known.surprise(previous, next) == longer.surprise(previous, next)
  expect text_of(known.offers(keys_for("9"))) == "y" and known.uses(word_for("z")) == 0
}

test "her sentences have no say in a guess" {
  var known = small_lexicon()
  known.learn_from(sentences_of(["good good good good"]))
  expect text_of(known.offers(keys_for("466"))) == "hom"
}

// Returns the start of `stem` and a few more letters, so that two such words often agree for long.
fn draw_branch(edit rng: Rng, stem: Str) -> Text {
  var branch = copy stem[..if rng.below(2) == 0 { stem.size } else { rng.below(stem.size + 1) }]
  for _ in 0..=rng.below(4) { branch.push_char(Char("bcdfgh"[rng.below(6)])) }
  branch
}

test "whatever she spells and forgets, a guess follows the model's nearest word" (seed: u64) {
  var rng = random.new(seed)
  stem = "bdg".repeat(rng.below(30))
  words = List.filled_by(8, _ => draw_branch(edit rng, stem))
  text = List.filled_by(rng.below(10), _ => copy words[rng.below(5)])
  var known = lexicon_of(text.join(". ")), odds = Odds.of_words(text)
  for _ in 0..20 {
    own = words[rng.below(words.size)]
    if rng.below(3) == 0 {
      known.forget(word_for(own))
      odds.forget(own)
    } else {
      known.add_spelled(word_for(own))
      odds.add_spelled(own)
    }

    digits = model.digits_of(draw_branch(edit rng, words[rng.below(words.size)]))
    if odds.words_for(digits).is_empty() {
      expect known.offers(keys_for(digits)) == [word_for(odds.guess(digits))]
    }
  }
}

type Written = good | home | gone | hood | hoof | go | a | b | c

type Lesson =
  | spell(Written)
  | forget(Written)
  | learn_from(List<List<Written>>)
  | teach(List<Written>)
  | take_back(u8)

test "whatever came before, the offers and the odds are the model's for what teaches now" (
  pieces: List<Piece>,
  steps: List<Lesson>,
) {
  var known = lexicon_of(model.prose_of(pieces)), odds = Odds.of(pieces)
  for step in steps {
    match step {
      :spell(own) => {
        known.add_spelled(word_for(own.name))
        odds.add_spelled(own.name)
      }
      :forget(own) => {
        known.forget(word_for(own.name))
        odds.forget(own.name)
      }
      :learn_from(sentences) => {
        known.learn_from(sentences.map(words => words.map(each => word_for(each.name))))
        odds.teaching = sentences.map(words => words.map(each => copy each.name))
      }
      :teach(words) => {
        known.replace_lesson([], words.map(each => word_for(each.name)))
        odds.teaching.push(words.map(each => copy each.name))
      }
      :take_back(choice) => if not odds.teaching.is_empty() {
        words = odds.teaching.remove(choice % odds.teaching.size)
        known.replace_lesson(words.map(each => word_for(each)), [])
      }
    }
  }

  for next in Written.all.map(each => each.name) {
    check_against_model(known, odds, next, after_each: [".", "good", "hood", "hoof", "go", "a"])
  }
}

test "a text teaches the same in single quotation marks as in double ones" {
  (open, close) = each(("'", "'"), ("‘", "’"))
  single = lexicon_of("{open}Go on,{close} he said. {open}Go on.{close} Home we went.")
  double = lexicon_of("“Go on,” he said. “Go on.” Home we went.")
  expect single.surprise(none, word_for("home")) == double.surprise(none, word_for("home"))
  expect single.surprise(word_for("on"), word_for("he"))
    == double.surprise(word_for("on"), word_for("he"))
}

test "a soft hyphen doesn't split a word" {
  known = lexicon_of("A won\u{AD}der\u{AD}ful day.")
  expect known.offers(keys_for("966337385")) == [word_for("wonderful")]
  expect known.knows(word_for("wonderful"))
  expect not known.offers(keys_for("337")).any(offer => known.knows(offer))
}
