// One sentence: the keys that were pressed for each word, and how they read.
import ./keypad { Key }
import ./lexicon { Lexicon }
import ./reading { surprise_from }
import ./word { Word, matches }

pub type Slot {
  pub readonly keys: List<Key>,
  pub readonly word: Word,
  pub readonly is_pinned: Bool,
}
  // The word that's shown always matches the keys that were pressed for it.
  claim @keys.size > 0 and matches(@word, @keys)

pub table Mark | text: Str {
  period       | "."
  exclamation  | "!"
  question     | "?"
}

// A sentence has ended if it has a mark.
pub type Sentence {
  pub readonly slots: List<Slot> = [],
  pub readonly mark: Mark? = none,
  pub readonly is_aside: Bool = false,
}
  claim @mark is none or @slots.size > 0
  claim not @is_aside or @slots.size > 0

// A change at one word. `start` puts a new word before it.
pub type Revision = start(Key) | extend(Key) | erase_key | pin(Word) | unpin

// Why a sentence wasn't changed.
pub type Refusal = ended | pinned | no_word | other_keys

// Returns the words that a reading may put here.
pub fn Slot.choices(self, known: Lexicon) -> List<Word> {
  claim result.size > 0 and every choice in result { matches(choice, @keys) }
  claim if @is_pinned { result == [@word] }
  claim every other: Word {
    if could_replace(known, self, other) { result.has(other) }
  }

  claim result.size == 1 or every choice in result { known.knows(choice) }

  if @is_pinned { [@word] } else { known.offers(@keys) }
}

// Returns whether these keys type no known word, so that only a guess is offered for them.
pub fn Slot.has_no_known_word(self, known: Lexicon) -> Bool {
  claim result == every other: Word { not (known.knows(other) and matches(other, @keys)) }

  // The word that's showing usually settles it, which saves going through all that she has spelled.
  not known.knows(@word) and known.words_for(@keys).is_empty()
}

// Returns whether this word is pinned, and no known word could take its place.
pub fn Slot.is_stranded(self, known: Lexicon) -> Bool { @is_pinned and @has_no_known_word(known) }

fn unpinned_slot(known: Lexicon, take keys: List<Key>) -> Slot {
  proved require keys.size > 0
  claim result.keys == keys and not result.is_pinned

  Slot { word: known.offers(keys)[0], keys, is_pinned: false }
}

pub fn Sentence.new() -> Sentence { Sentence {} }

// Returns the slot that shows this word, or none if it has no letters.
pub fn Slot.restore(take shown: Word, is_pinned: Bool) -> Slot? {
  if shown.letters.is_empty() { none } else { Slot { keys: shown.keys(), word: shown, is_pinned } }
}

// A sentence with no words can't have ended, or be set aside.
pub fn Sentence.restore(take slots: List<Slot>, mark: Mark?, is_aside: Bool) -> Sentence {
  if slots.is_empty() { Sentence.new() } else { Sentence { slots, mark, is_aside } }
}

pub fn Sentence.words(self) -> List<Word> { @slots.map(slot => slot.word) }

// Returns the words that this sentence teaches, which are none unless it has ended and isn't aside.
pub fn Sentence.lesson(self) -> List<Word> {
  if @mark is none or @is_aside { [] } else { @words() }
}

// Returns the words as they're written, with a capital at the start and the mark at the end.
pub fn written(words: [Word], mark: Mark?) -> List<Text> {
  List.filled_by(words.size, at => {
    ending = if at == words.size - 1 and mark is some(last) { last.text } else { "" }
    words[at].text(is_capitalized: at == 0) + ending
  })
}

pub fn Sentence.text(self) -> Text { written(@words(), @mark).join(" ") }

// A slot keeps its keys and its pin, and if it's pinned, its word.
pub spec fn is_kept(before: Slot, after: Slot) -> Bool {
  after.keys == before.keys
    and after.is_pinned == before.is_pinned
    and (not before.is_pinned or after.word == before.word)
}

spec fn could_replace(known: Lexicon, slot: Slot, other: Word) -> Bool {
  not slot.is_pinned and known.knows(other) and matches(other, slot.keys)
}

spec fn is_alternative(known: Lexicon, slots: [Slot], other: [Word]) -> Bool {
  other.size == slots.size and every at, slot in slots {
    other[at] == slot.word or could_replace(known, slot, other[at])
  }
}

// A guess shows only where no known word could, and no way of changing any of the unpinned words
// to known ones with the same keys would be less surprising.
pub spec fn is_likeliest(known: Lexicon, slots: [Slot]) -> Bool {
  opaque

  shown = slots.map(slot => slot.word)
  has_no_needless_guess = every slot in slots {
    known.knows(slot.word) or every other: Word { not could_replace(known, slot, other) }
  }

  has_no_needless_guess and every other: List<Word> {
    if is_alternative(known, slots, other) {
      surprise_from(known, shown, 0) <= surprise_from(known, other, 0)
    }
  }
}

// Every slot but the one at `at` is kept, though those after it move along if it came or went.
pub spec fn keeps_others(before: [Slot], after: [Slot], at: Int, revision: Revision) -> Bool {
  shift = after.size - before.size
  first_moved = if revision is :start(_) { at } else { at + 1 }
  0 <= at <= before.size
    and at <= after.size
    and 0 <= first_moved + shift
    and (every other in 0..at { is_kept(before[other], after[other]) })
    and every other in first_moved..before.size { is_kept(before[other], after[other + shift]) }
}

// What a revision does to the slot at `at`.
spec fn is_carried_out(before: [Slot], after: [Slot], at: Int, revision: Revision) -> Bool {
  if revision is :start(key) {
    return after.size == before.size + 1 and 0 <= at < after.size and after[at].keys == [key]
  }

  if not (0 <= at < before.size) { return false }
  keys = before[at].keys
  if revision is :erase_key and keys.size == 1 { return after.size == before.size - 1 }
  after.size == before.size and match revision {
    :extend(key) => after[at].keys == keys + [key]
    :erase_key => after[at].keys == keys[..keys.size - 1]
    :pin(chosen) => after[at].keys == keys and after[at].is_pinned and after[at].word == chosen
    :start(_) | :unpin => after[at].keys == keys and not after[at].is_pinned
  }
}

// Makes a change, and then reads the whole sentence again.
pub fn Sentence.revise(edit self, known: Lexicon, at: Size, revision: Revision) {
  claim fails == ((old self).refusal(at, revision) is not none)
  claim if fails { self == old self }
  claim if (old @mark) is not none { fails }
  claim if at < (old @slots).size
      and (old @slots)[at].is_pinned
      and revision is :extend(_) | :erase_key {
    fails
  }

  claim if succeeds {
    @mark is none and is_carried_out(old @slots, @slots, at, revision)
  }

  claim if succeeds { keeps_others(old @slots, @slots, at, revision) }
  claim if succeeds { is_likeliest(known, @slots) }

  if @refusal(at, revision) is some(reason) { fail reason }
  match revision {
    :start(key) => @slots.insert(at, unpinned_slot(known, [key]))
    :extend(key) => @slots[at] = unpinned_slot(known, copy @slots[at].keys + [key])
    :erase_key if @slots[at].keys.size == 1 => _ = @slots.remove(at)
    :erase_key => {
      keys = @slots[at].keys
      @slots[at] = unpinned_slot(known, copy keys[..keys.size - 1])
    }
    :pin(chosen) => @slots[at] = Slot { keys: copy @slots[at].keys, word: chosen, is_pinned: true }
    :unpin => @slots[at] = unpinned_slot(known, copy @slots[at].keys)
  }

  if @slots.is_empty() { @is_aside = false }
  @slots = with_likeliest_words(known, @slots)
}

pub fn Sentence.refusal(self, at: Size, revision: Revision) -> Refusal? {
  if @mark is not none { return :ended }
  if revision is :start(_) and at <= @slots.size { return none }
  slot = @slots.get(at) else return :no_word
  match revision {
    :extend(_) | :erase_key if slot.is_pinned => :pinned
    :pin(chosen) if not chosen.has_keys(slot.keys) => :other_keys
    else => none
  }
}

fn with_likeliest_words(known: Lexicon, slots: [Slot]) -> List<Slot> {
  claim result.size == slots.size and every at in 0..slots.size { is_kept(slots[at], result[at]) }
  claim is_likeliest(known, result)

  choices = slots.map(slot => slot.choices(known))
  words = reading.likeliest(known, choices)
  chosen = List.filled_by(slots.size, at => Slot { ..slots[at], word: words[at] })
  prove chosen.map(slot => slot.word) == words

  prove every other: List<Word> {
    if is_alternative(known, chosen, other) { reading.is_chosen_from(other, choices) }
  }

  chosen
}

pub spec fn shows(slots: [Slot], words: [Word]) -> Bool {
  words.size == slots.size and every at, slot in slots { slot.word == words[at] }
}

// The words have the sentence's keys, and none would change a pinned word or an ended sentence.
pub spec fn can_adopt(target: Sentence, words: [Word]) -> Bool {
  words.size == target.slots.size and words.size > 0 and every at, slot in target.slots {
    matches(words[at], slot.keys)
      and (words[at] == slot.word or (target.mark is none and not slot.is_pinned))
  }
}

// The same keys show these words. Each word that changed is pinned, and so is each that was pinned.
pub spec fn has_adopted(before: [Slot], after: [Slot], words: [Word]) -> Bool {
  shows(after, words) and holds_changes(before, after, words)
}

spec fn holds_changes(before: [Slot], after: [Slot], words: [Word]) -> Bool {
  after.size == before.size and words.size == before.size and every at, was in before {
    after[at].keys == was.keys
      and if was.is_pinned or was.word != words[at] {
        after[at].is_pinned and after[at].word == words[at]
      }
  }
}

// Makes the sentence read as these words, all of them or else none.
pub fn Sentence.adopt(edit self, known: Lexicon, words: [Word]) {
  claim succeeds == can_adopt(old self, words)
  claim if succeeds { has_adopted(old @slots, @slots, words) }
  claim if fails or shows(old @slots, words) { self == old self }
  claim self == old self or is_likeliest(known, @slots)

  if @slots.is_empty() or words.size != @slots.size { fail Refusal.other_keys }
  for at, slot in @slots {
    if not words[at].has_keys(slot.keys) { fail Refusal.other_keys }
  }

  if @words() == words { return }
  if @mark is not none { fail Refusal.ended }
  for at, slot in @slots {
    if slot.is_pinned and slot.word != words[at] { fail Refusal.pinned }
  }

  @slots = pinned_to_read(known, @slots, words)
}

// Pins each word that changes, and as many of the others as it takes to hold them in place.
fn pinned_to_read(known: Lexicon, slots: [Slot], words: [Word]) -> List<Slot> {
  proved require words.size == slots.size
    and every at, slot in slots { matches(words[at], slot.keys) }
  claim has_adopted(slots, result, words) and is_likeliest(known, result)

  var held = with_likeliest_words(known, List.filled_by(slots.size, at => {
    slot = slots[at]
    Slot { ..slot, word: words[at], is_pinned: slot.is_pinned or slot.word != words[at] }
  }))

  // A word that was right may have changed to suit the new pins.
  var extra_pins = List<Size>()
  while first_stray(held, words) is some(at) {
    invariant holds_changes(slots, held, words) and is_likeliest(known, held)

    // So the next loop can't unpin a word that changed, or one that she pinned.
    invariant every extra in extra_pins {
      extra < slots.size and not slots[extra].is_pinned and slots[extra].word == words[extra]
    }

    held[at] = Slot { ..slots[at], word: words[at], is_pinned: true }
    held = with_likeliest_words(known, held)
    extra_pins.push(at)
  }

  // A later pin can make an earlier one needless. Taking a pin away never makes another so.
  for at in extra_pins {
    // A pin only goes if every word still reads right without it.
    invariant has_adopted(slots, held, words) and is_likeliest(known, held)

    var freer = copy held
    freer[at].is_pinned = false
    freer = with_likeliest_words(known, freer)
    if first_stray(freer, words) is none { held = freer }
  }

  held
}

// Returns the position of the first slot that doesn't show its word.
fn first_stray(slots: [Slot], words: [Word]) -> Size? {
  claim if result is some(at) {
    at < slots.size and slots[at].word != words[at]
  } else {
    every at, slot in slots { slot.word == words[at] }
  }

  for at, slot in slots {
    if slot.word != words[at] { return at }
  }

  none
}

// Freezes the reading that's showing.
pub fn Sentence.end(edit self, mark: Mark) {
  claim @slots == old @slots
  claim fails == ((old @mark) is not none or @slots.is_empty())
  claim @mark == if fails { old @mark } else { mark }

  if @mark is not none { fail Refusal.ended }
  if @slots.is_empty() { fail Refusal.no_word }
  @mark = mark
}

pub fn Sentence.reopen(edit self, known: Lexicon) {
  claim @mark is none and @slots.size == (old @slots).size
  claim every at in 0..@slots.size { is_kept((old @slots)[at], @slots[at]) }
  claim is_likeliest(known, @slots)

  @mark = none
  @reread(known)
}

// Chooses the likeliest reading of an unfinished sentence again.
pub fn Sentence.reread(edit self, known: Lexicon) {
  proved require @mark is none
  claim @slots.size == (old @slots).size
  claim every at in 0..@slots.size { is_kept((old @slots)[at], @slots[at]) }
  claim is_likeliest(known, @slots)

  @slots = with_likeliest_words(known, @slots)
}

// Sets the sentence aside, or brings it back.
pub fn Sentence.toggle_aside(edit self) {
  if @slots.is_empty() { fail Refusal.no_word }
  @is_aside = not @is_aside
}
