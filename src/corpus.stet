// What a text holds: its words, how often each comes, and how often it follows each other word.
import ./keypad { Key, key_of }
import ./prose
import ./word { Word, matches }

// The words that were seen in one place, by their ids.
type Followers { counts: Map<Size, Size> = Map(), total: Size = 0 }

type Entry { id: Size, count: Size = 0, followers: Followers = Followers {} }

type Tally {
  entries: Map<Word, Entry> = Map(),
  openers: Followers = Followers {},
  word_count: Size = 0,
}
  claim every _, entry in @entries { entry.count > 0 }

// Which words have which keys.
type Index { words: Map<List<Key>, List<Word>> = Map() }
  claim every keys, group in @words {
    every known in group { matches(known, keys) }
  }

// Some keys that a word begins with. `commonest` is the position of the commonest such word.
data Stem { id: Size, commonest: Size }

// The stems are a tree, so that a long word takes room only in proportion to its length.
type Stems {
  words: List<Word>,               // commonest first
  longer: Map<(Size, Key), Stem>,  // by a stem's id and one more key. The empty stem's id is 0.
}

pub type Corpus { tally: Tally, index: Index, stems: Stems }
  claim every known: Word { @index.has(known) == @tally.entries.has(known) }

type Place = opening | after(Word) | interrupted

fn Followers.add(edit self, id: Size) {
  @counts.get_or_insert(id, 0) += 1
  @total += 1
}

spec fn Index.has(self, wanted: Word) -> Bool {
  @words.get(wanted.letters.map(letter => key_of(letter))) is some(group) and group.has(wanted)
}

fn Index.add(edit self, new: Word) {
  claim every known: Word { @has(known) == (known == new or (old self).has(known)) }

  @words.get_or_insert(new.keys(), []).push(new)
}

fn Index.of(words: [Word]) -> Index {
  claim every known: Word { result.has(known) == words.has(known) }

  var index = Index {}
  for new in words { index.add(new) }

  index
}

pub fn Corpus.of(text: Str) -> Corpus {
  tally = Tally.of(text)
  commonest_first = tally.entries.keys().sorted_by(each => -tally.entries[each].count)
  Corpus { index: Index.of(commonest_first), stems: Stems.of(commonest_first), tally }
}

fn Tally.of(text: Str) -> Tally {
  var tally = Tally {}, place = Place.opening
  prose.each_token(text, token => {
    place = match token {
      :word(seen) => {
        tally.add_word(place, seen)
        :after(seen)
      }
      :sentence_end => :opening
      :interruption => :interrupted
    }
  })

  tally
}

fn Tally.add_word(edit self, place: Place, seen: Word) {
  next_id = @entries.size
  edit entry = @entries.get_or_insert(seen, Entry { id: next_id })
  entry.count += 1
  id = entry.id
  @word_count += 1
  match place {
    :opening => @openers.add(id)
    :after(previous) => @entries[previous].followers.add(id)
    :interrupted => {}
  }
}

fn Stems.of(take commonest_first: List<Word>) -> Stems {
  var longer = Map<(Size, Key), Stem>()
  for position, known in commonest_first {
    var id: Size = 0
    for letter in known.letters {
      new = Stem { id: longer.size + 1, commonest: position }
      id = longer.get_or_insert((id, key_of(letter)), new).id
    }
  }

  Stems { words: commonest_first, longer }
}

pub fn Corpus.word_count(self) -> Size { @tally.word_count }

pub fn Corpus.vocabulary_size(self) -> Size { @tally.entries.size }

pub fn Corpus.count(self, wanted: Word) -> Size { @tally.entries.get(wanted)?.count else 0 }

// Returns the words that these keys type, commonest first.
pub fn Corpus.words_for(self, keys: [Key]) -> List<Word> {
  claim every found in result { matches(found, keys) and @count(found) > 0 }
  claim every known: Word {
    if matches(known, keys) and @count(known) > 0 { result.has(known) }
  }

  @index.words.get(keys) else []
}

// Returns the commonest of the words whose keys begin most like these.
pub fn Corpus.nearest(self, keys: [Key]) -> read Word? {
  var longest: Stem? = none
  for key in keys {
    longest = @stems.longer.get((longest?.id else 0, key)) else break
  }

  @stems.words[try longest?.commonest]
}

// How often a pair was seen, out of all the pairs that begin the same way, and how many different
// pairs those are.
pub data PairCount { seen: Size, out_of: Size, kinds: Size }

// If `previous` is none, this counts the sentences that open with `next`.
pub fn Corpus.pair(self, previous: Word?, next: Word) -> PairCount {
  some(first) = previous else return @count_among(@tally.openers, next)
  entry = @tally.entries.get(first) else return PairCount { seen: 0, out_of: 0, kinds: 0 }
  @count_among(entry.followers, next)
}

fn Corpus.count_among(self, followers: Followers, next: Word) -> PairCount {
  seen = if @tally.entries.get(next) is some(entry) {
    followers.counts.get(entry.id) else 0
  } else {
    0
  }

  PairCount { seen, out_of: followers.total, kinds: followers.counts.size }
}

// The text that's read if no other is given.
pub const village_text: Str = embed "village.txt"
