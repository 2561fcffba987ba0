// What her own sentences add to the text: how often they use each known word, and each pair.
//
// Counting them all again would be too slow for a key, so the counts follow each change. Words that
// aren't known are counted too, ready for when they are, but are left out of every answer.
import ./corpus { Corpus, PairCount }
import ./word { Word }

// Each sentence counts as if it stood in the text this many more times.
pub const repeats = 3

// The known words that her sentences have after one word, or at their start.
type Followers {
  total: Size = 0,
  new_kinds: Size = 0,  // how many different ones there are that the text never has there
}

type Entry { is_known: Bool, uses: Size = 0, followers: Followers = Followers {} }

// A word's id is its position in `entries`. A pair with no first word opens a sentence.
pub type Lessons {
  entries: Map<Word, Entry> = Map(),
  pairs: Map<(Int?, Int), Size> = Map(),
  openers: Followers = Followers {},
  pub readonly word_count: Size = 0,  // of known words
}
  claim every (previous, next), _ in @pairs {
    next < @entries.size and (previous else 0) < @entries.size
  }

// How often a word has been counted, whether or not it's known.
pub spec fn Lessons.times_used(self, wanted: Word) -> Int { @entries.get(wanted)?.uses else 0 }

pub spec fn Lessons.times_paired(self, previous: Word?, next: Word) -> Int {
  second = @entries.position(next) else return 0
  some(before) = previous else return @pairs.get((none, second)) else 0
  first = @entries.position(before) else return 0
  @pairs.get((first, second)) else 0
}

// The words that are taken to be known are just those that are.
pub spec fn Lessons.agrees_with(self, text: Corpus, spelled: Set<Word>) -> Bool {
  every each, entry in @entries {
    entry.is_known == (text.count(each) > 0 or spelled.has(each))
  }
}

pub spec fn uses_in(words: [Word], wanted: Word) -> Int { words.count(each => each == wanted) }

// How often `next` comes just after `previous`, or first if that's none.
pub spec fn pairs_in(words: [Word], previous: Word?, next: Word) -> Int {
  last = words.last() else return 0
  earlier = words[..words.size - 1]
  pairs_in(earlier, previous, next)
    + if earlier.last() == previous and last == next { 1 } else { 0 }
}

pub fn Lessons.new() -> Lessons { Lessons {} }

pub fn Lessons.add(edit self, text: Corpus, spelled: Set<Word>, words: [Word]) {
  @adjust(text, spelled, words, 1)
}

// Takes back a sentence that was added.
pub fn Lessons.take_back(edit self, text: Corpus, spelled: Set<Word>, words: [Word]) {
  @adjust(text, spelled, words, -1)
}

// Adds `change` to the counts, for each word and each pair of a sentence.
fn Lessons.adjust(edit self, text: Corpus, spelled: Set<Word>, words: [Word], change: Int) {
  claim every each: Word {
    @times_used(each) == (old self).times_used(each) + change * uses_in(words, each)
  }

  claim every before: Word?, next: Word {
    @times_paired(before, next)
      == (old self).times_paired(before, next) + change * pairs_in(words, before, next)
  }

  claim if (old self).agrees_with(text, spelled) { @agrees_with(text, spelled) }

  var previous: Int? = none
  for at, seen in words {
    invariant if words[..at].last() is some(last) {
      previous is not none and previous == @entries.position(last)
    } else {
      previous is none
    }

    invariant every each: Word {
      @times_used(each) == (old self).times_used(each) + change * uses_in(words[..at], each)
    }

    invariant every before: Word?, next: Word {
      @times_paired(before, next)
        == (old self).times_paired(before, next) + change * pairs_in(words[..at], before, next)
    }

    invariant if (old self).agrees_with(text, spelled) { @agrees_with(text, spelled) }

    id = @entries.position(seen) else @add_word(seen, text.count(seen) > 0 or spelled.has(seen))
    @adjust_pair(text, previous, id, change)
    previous = id
  }
}

// Returns the word's id.
fn Lessons.add_word(edit self, new: Word, is_known: Bool) -> Int {
  @entries.position_or_insert(new, Entry { is_known })
}

fn Lessons.adjust_pair(edit self, text: Corpus, previous: Int?, next: Int, change: Int) {
  proved require (previous else 0) < @entries.size

  edit uses = @pairs.get_or_insert((previous, next), 0)
  was_used = uses > 0
  uses += change
  is_first_or_last = was_used != (uses > 0)
  @entries.value_at(next).uses += change
  if not @entries.value_at(next).is_known { return }

  is_new_kind = is_first_or_last and match previous {
    some(id) => text.pair(@entries.key_at(id), @entries.key_at(next)).seen == 0
    none => text.pair(none, @entries.key_at(next)).seen == 0
  }

  @adjust_followers(previous, change, is_new_kind)
}

spec fn has_same_counts(before: Lessons, after: Lessons) -> Bool {
  after.pairs == before.pairs
    and (every each: Word {
      after.entries.position(each) == before.entries.position(each)
    })
    and every each: Word {
      after.entries.get(each)?.uses == before.entries.get(each)?.uses
        and after.entries.get(each)?.is_known == before.entries.get(each)?.is_known
    }
}

fn Lessons.adjust_followers(edit self, previous: Int?, change: Int, is_new_kind: Bool) {
  claim has_same_counts(old self, self)

  @word_count += change
  edit followers = if previous is some(id) { @entries.value_at(id).followers } else { @openers }
  followers.total += change
  if is_new_kind { followers.new_kinds += change.sign() }
}

// This is for a word that the text lacks, when she spells it or forgets it.
pub fn Lessons.set_known(edit self, own: Word, is_known: Bool) {
  claim every each: Word {
    @entries.get(each)?.is_known
      == if each == own and (old @entries).has(own) {
        is_known
      } else {
        (old @entries).get(each)?.is_known
      }
  }

  claim every each: Word { @times_used(each) == (old self).times_used(each) }
  claim every previous: Word?, next: Word {
    @times_paired(previous, next) == (old self).times_paired(previous, next)
  }

  id = @entries.position(own) else return
  if replace(edit @entries.value_at(id).is_known, is_known) == is_known { return }
  places = @pairs.filter_map(((previous, next), uses) => {
    if next == id and uses > 0 { (previous, uses) } else { none }
  })

  spec before = self
  for (previous, uses) in places {
    invariant has_same_counts(before, self)

    @adjust_followers(previous, if is_known { uses } else { -uses }, is_new_kind: true)
  }
}

fn Lessons.id_if_known(self, wanted: Word) -> Int? {
  id = try @entries.position(wanted)
  if @entries.value_at(id).is_known { id } else { none }
}

pub fn Lessons.uses(self, wanted: Word) -> Size {
  if @id_if_known(wanted) is some(id) { @entries.value_at(id).uses } else { 0 }
}

// Takes the text's count of a pair, and returns it with her sentences counted in.
pub fn Lessons.added_to(self, in_text: PairCount, previous: Word?, next: Word) -> PairCount {
  first = if previous is some(before) { @id_if_known(before) else return in_text } else { none }
  followers = if first is some(id) { @entries.value_at(id).followers } else { @openers }
  uses = if @id_if_known(next) is some(id) { @pairs.get((first, id)) else 0 } else { 0 }
  PairCount {
    seen: in_text.seen + repeats * uses,
    out_of: in_text.out_of + repeats * followers.total,
    kinds: in_text.kinds + followers.new_kinds,
  }
}
