// What her own sentences add to the text: how often they use each known word, and each pair.
import ./corpus { Corpus, PairCount }
import ./word { Word }

// Each sentence counts as if it stood in the text this many more times.
pub const repeats = 3

// What her sentences have after one word, or at their start.
type Followers {
  total: Size = 0,
  new_kinds: Size = 0,  // how many different words they have there that the text never does
}

type Entry { uses: Size = 0, followers: Followers = Followers {} }

// A word's id is its position in `entries`. A pair with no first word opens a sentence.
pub type Lessons {
  entries: Map<Word, Entry> = Map(),
  pairs: Map<(Int?, Int), Size> = Map(),
  openers: Followers = Followers {},
  pub readonly word_count: Size = 0,
}

type Place = opening | after(Int) | interrupted

// A word that's neither the text's nor one that she spelled parts its neighbors, as a number does.
pub fn Lessons.of(text: Corpus, spelled: Set<Word>, sentences: [List<Word>]) -> Lessons {
  var lessons = Lessons {}
  for words in sentences {
    var place = Place.opening
    for seen in words {
      is_known = text.count(seen) > 0 or spelled.has(seen)
      place = if is_known { :after(lessons.count_word(text, place, seen)) } else { :interrupted }
    }
  }

  lessons
}

// Returns the word's id.
fn Lessons.count_word(edit self, text: Corpus, place: Place, seen: Word) -> Int {
  id = @entries.position_or_insert(seen, Entry {})
  @entries.value_at(id).uses += 1
  @word_count += 1
  match place {
    :opening => @count_pair(text, none, id)
    :after(previous) => @count_pair(text, previous, id)
    :interrupted => {}
  }

  id
}

fn Lessons.count_pair(edit self, text: Corpus, previous: Int?, next: Int) {
  edit uses = @pairs.get_or_insert((previous, next), 0)
  uses += 1
  is_new_kind = uses == 1 and match previous {
    some(id) => text.pair(@entries.key_at(id), @entries.key_at(next)).seen == 0
    none => text.pair(none, @entries.key_at(next)).seen == 0
  }

  edit followers = if previous is some(id) { @entries.value_at(id).followers } else { @openers }
  followers.total += 1
  if is_new_kind { followers.new_kinds += 1 }
}

pub fn Lessons.uses(self, wanted: Word) -> Size { @entries.get(wanted)?.uses else 0 }

// Takes the text's count of a pair, and returns it with her sentences counted in.
pub fn Lessons.added_to(self, in_text: PairCount, previous: Word?, next: Word) -> PairCount {
  first = if previous is some(before) {
    @entries.position(before) else return in_text
  } else {
    none
  }

  followers = if first is some(id) { @entries.value_at(id).followers } else { @openers }
  uses = if @entries.position(next) is some(id) { @pairs.get((first, id)) else 0 } else { 0 }
  PairCount {
    seen: in_text.seen + repeats * uses,
    out_of: in_text.out_of + repeats * followers.total,
    kinds: in_text.kinds + followers.new_kinds,
  }
}
