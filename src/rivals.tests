import ./corpus
import ./helpers { lexicon_of, sentence_for, small_lexicon, word_for }

fn texts(known: Lexicon, original: Sentence) -> List<Text> {
  funniest(known, original).map(rival => rival.text())
}

test "the funniest rival puts a solid word where it reads smoothly" {
  known = lexicon_of(corpus.village_text)
  expect texts(known, sentence_for(known, "we went to the pub for a pint"))[0]
    == "We went to the pub for a riot"
  expect texts(known, sentence_for(known, "my cat is on the bed"))[0] == "My bat is on the bee"
}

test "the other words of a rival are chosen to suit its swap" {
  known = lexicon_of("Go home. Go home. In good.")
  expect texts(known, sentence_for(known, "46 4663")) == ["In good"]
}

test "a rival leaves a pinned word alone, and ends as its sentence does" {
  known = small_lexicon()
  var typed = sentence_for(known, "4663 228")
  typed.revise(known, 0, :pin(word_for("hood")))
  typed.end(:exclamation)
  expect texts(known, typed) == ["Hood bat!"]
}

test "a sentence with one reading has no rivals" {
  expect texts(small_lexicon(), sentence_for(small_lexicon(), each("", "the dog", "999")))
    .is_empty()
}

test "an ended sentence keeps its own word in a rival, where the text has none for its keys" {
  var ended = sentence_for(small_lexicon(), "the cat")
  ended.end(:period)
  expect texts(lexicon_of("Bat cat."), ended) == ["The bat."]
  expect texts(lexicon_of("Cats eat fish."), ended).is_empty()
}

type Typed = good | book | cat | go | the | zzz
type ShortSentence = List<Typed> where it.size <= 8

test "rivals differ from the reading and from each other, and come best first" (
  typed: ShortSentence,
) {
  known = small_lexicon()
  original = sentence_for(known, typed.map(each => each.name).join(" "))
  found = funniest(known, original)
  expect found.is_empty() == typed.all(each => each is :the | :zzz)
  expect Set.of(texts(known, original) + [original.text()]).size == found.size + 1
  expect found.size <= 3 and found.map(rival => -rival.wit).is_sorted()
}
