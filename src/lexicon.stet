// The words that the notepad offers, and how surprising each is where it stands.
import ./corpus { Corpus, PairCount }
import ./keypad { Key, Letter, key_of }
import ./lessons { Lessons, pairs_in, repeats, uses_in }
import ./search { Cost }
import ./word { Word, matches }

// A new word that she spelled out counts as if the text had it this many times.
const spelled_count = 3

// What's large is shared, because the whole state of the program is copied at each key.
pub type Lexicon {
  corpus: Frozen<Corpus>,
  pub readonly spelled: Set<Word> = Set(),
  new_count: Size = 0,  // how many of those the text lacks
  lessons: Frozen<Lessons>,
}
  // So the odds depend on which words are hers now, and not on any that she has forgotten.
  claim @new_count == @spelled.keys().count(own => @corpus.value.count(own) == 0)

  // A word teaches just while it's known.
  claim @lessons.value.agrees_with(@corpus.value, @spelled)

pub fn Lexicon.new(take text: Corpus) -> Lexicon {
  Lexicon { corpus: Frozen.of(text), lessons: Frozen.of(Lessons.new()) }
}

// Each word and each pair has been counted as often as these sentences have it.
pub spec fn Lexicon.has_learned_from(self, sentences: [List<Word>]) -> Bool {
  opaque

  counted = @lessons.value
  (every each: Word {
    counted.times_used(each) == sentences.sum(words => uses_in(words, each))
  })
    and every previous: Word?, next: Word {
      counted.times_paired(previous, next)
        == sentences.sum(words => pairs_in(words, previous, next))
    }
}

// Whatever had been learned still has.
spec fn keeps_lessons(before: Lexicon, after: Lexicon) -> Bool {
  every sentences: List<List<Word>> {
    if before.has_learned_from(sentences) { after.has_learned_from(sentences) }
  }
}

// Learns from these sentences, in place of any that it has learned from before.
pub fn Lexicon.learn_from(edit self, sentences: [List<Word>]) {
  claim @has_learned_from(sentences)

  var fresh = Lessons.new()
  for words in sentences { fresh.add(@corpus.value, @spelled, words) }
  @lessons = Frozen.of(fresh)
}

// Takes back what one sentence taught, and learns what it teaches now. Either may be nothing.
pub fn Lexicon.replace_lesson(edit self, was: [Word], now: [Word]) {
  claim has_replaced(old self, self, was, now)

  var changed = @lessons.value
  changed.take_back(@corpus.value, @spelled, was)
  changed.add(@corpus.value, @spelled, now)
  @lessons = Frozen.of(changed)
}

spec fn has_replaced(before: Lexicon, after: Lexicon, was: [Word], now: [Word]) -> Bool {
  (earlier, later) = (before.lessons.value, after.lessons.value)
  (every each: Word {
    later.times_used(each) == earlier.times_used(each) - uses_in(was, each) + uses_in(now, each)
  })
    and every previous: Word?, next: Word {
      later.times_paired(previous, next)
        == earlier.times_paired(previous, next)
          - pairs_in(was, previous, next)
          + pairs_in(now, previous, next)
    }
}

// Replacing one sentence's lesson comes to the same as learning from them all afresh. A sentence
// that teaches nothing may have been added at the end.
pub proof fn replacing_is_relearning(
  before: Lexicon,
  after: Lexicon,
  were: [List<Word>],
  are: [List<Word>],
  line: Int,
) {
  require before.has_learned_from(were), 0 <= line < were.size <= are.size <= were.size + 1
  require every other in 0..were.size { other == line or are[other] == were[other] }
  require are.size == were.size or are[were.size].is_empty()
  require has_replaced(before, after, were[line], are[line])
  claim after.has_learned_from(are)

  prove are == were.with_item_at(line, are[line]) + are[were.size..]
}

// Adds a word that she spelled out. It's remembered even if this text has it, as the next may not.
pub fn Lexicon.add_spelled(edit self, new: Word) {
  claim @knows(new)
  claim every other: Word { other == new or @count(other) == (old self).count(other) }
  claim keeps_lessons(old self, self)

  if not @knows(new) {
    @new_count += 1
    @lessons.edit_value(each => each.set_known(new, true))
  }

  @spelled.add(new)
}

// Takes back a word that she spelled. The others keep their order, which settles ties.
pub fn Lexicon.forget(edit self, own: Word) {
  claim every other: Word {
    @spelled.has(other) == (other != own and (old @spelled).has(other))
  }

  claim @count(own) == (old @corpus).value.count(own)
  claim every other: Word { other == own or @count(other) == (old self).count(other) }
  claim keeps_lessons(old self, self)

  if @spelled.has(own) and @corpus.value.count(own) == 0 {
    @new_count -= 1
    @lessons.edit_value(each => each.set_known(own, false))
  }

  @spelled.retain(other => other != own)
}

// Returns how often a word was seen, apart from in her sentences, which can't make it known.
pub fn Lexicon.count(self, wanted: Word) -> Size {
  seen = @corpus.value.count(wanted)
  if seen == 0 and @spelled.has(wanted) { spelled_count } else { seen }
}

pub fn Lexicon.knows(self, wanted: Word) -> Bool { @count(wanted) > 0 }

// Returns how many times the sentences that teach use a word, or 0 if it isn't known.
pub fn Lexicon.uses(self, wanted: Word) -> Size {
  claim result == if @knows(wanted) { @lessons.value.times_used(wanted) } else { 0 }

  @lessons.value.uses(wanted)
}

fn Lexicon.count_with_lessons(self, wanted: Word) -> Size {
  @count(wanted) + repeats * @uses(wanted)
}

// Returns the known words for these keys. Her own come first, and then the text's, commonest first
// with her sentences counted in.
pub fn Lexicon.words_for(self, keys: [Key]) -> List<Word> {
  claim every found in result { matches(found, keys) and @knows(found) }
  claim every known: Word {
    if @knows(known) and matches(known, keys) { result.has(known) }
  }

  own = @spelled.filter(each => each.has_keys(keys) and @corpus.value.count(each) == 0)
  var others = @corpus.value.words_for(keys)
  others.sort_by_int(each => -@count_with_lessons(each))
  own.keys() + others
}

// Returns the known words for these keys, or else one guess.
pub fn Lexicon.offers(self, keys: [Key]) -> List<Word> {
  claim result.size > 0
  claim every offer in result { matches(offer, keys) }

  // No known word is left out, and a guess is offered only if there's none.
  claim every known: Word {
    if @knows(known) and matches(known, keys) { result.has(known) }
  }

  claim result.size == 1 or every offer in result { @knows(offer) }

  known = @words_for(keys)
  if known.is_empty() { [@guess(keys)] } else { known }
}

// A guess is usually a word that's half typed, so it follows the nearest word as far as it can.
fn Lexicon.guess(self, keys: [Key]) -> Word {
  claim matches(result, keys)

  hint = @nearest(keys)
  Word { letters: List.filled_by(keys.size, at => letter_for(keys[at], hint?.letters.get(at))) }
}

// Returns the known word whose keys agree with these for longest, if any agrees at all. Of equals,
// the text's wins, and then the one that she spelled first.
fn Lexicon.nearest(self, keys: [Key]) -> read Word? {
  var best = @corpus.value.nearest(keys)
  var longest = best?.agreement(keys) else 0
  for own in @spelled {
    agreement = own.agreement(keys)
    if agreement > longest { (best, longest) = (own, agreement) }
  }

  best
}

fn letter_for(key: Key, hint: Letter?) -> Letter {
  claim key_of(result) == key

  if hint is some(letter) and key_of(letter) == key { letter } else { key.commonest }
}

// Returns the surprise of `next` after `previous`, or at the start of a sentence, in thousandths of
// a bit. Surprises add up where chances would multiply, so the likeliest reading has the least.
//
// The chance is Witten and Bell's: the more different words have followed `previous`, the more is
// left for a pair that was never seen.
pub fn Lexicon.surprise(self, previous: Word?, next: Word) -> Cost {
  pair = @pair(previous, next)
  if pair.out_of == 0 { return surprise_of(@chance(next)) }
  surprise_of((F64(pair.seen) + F64(pair.kinds) * @chance(next)) / F64(pair.out_of + pair.kinds))
}

fn Lexicon.pair(self, previous: Word?, next: Word) -> PairCount {
  // Each use of two known words counts three times, and a use of any other not at all.
  spec are_known = @knows(next) and if previous is some(first) { @knows(first) }
  claim result.seen
    == @corpus.value.pair(previous, next).seen
      + if are_known { 3 * @lessons.value.times_paired(previous, next) } else { 0 }

  @lessons.value.added_to(@corpus.value.pair(previous, next), previous, next)
}

// Returns how much less surprising `next` is after `previous` than it is by itself.
pub fn Lexicon.affinity(self, previous: Word?, next: Word) -> Int {
  Int(surprise_of(@chance(next))) - Int(@surprise(previous, next))
}

// Every word counts once more than it was seen, so that an unknown one has a chance too.
fn Lexicon.chance(self, wanted: Word) -> F64 {
  text_total = @corpus.value.word_count() + @corpus.value.vocabulary_size()
  own_total = @new_count * (spelled_count + 1) + repeats * @lessons.value.word_count
  F64(@count_with_lessons(wanted) + 1) / F64(text_total + own_total + 1)
}

fn surprise_of(chance: F64) -> Cost {
  Cost((-1000.0 * chance.log2()).round().to_int() else panic("every word has some chance"))
}
