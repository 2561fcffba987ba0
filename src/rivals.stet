// Finds the funniest other sentences that the same keys could have meant.
//
// A joke here is a solid word that wasn't meant, but sits comfortably between its neighbors, as in
// "the cows play football". We try the most promising swaps, and let the other words suit them.
import ./lexicon { Lexicon }
import ./reading
import ./sentence { Mark, Sentence, Slot }
import ./word { Word, matches }

const swaps_tried = 6
const most_swaps_at_once = 3
const rivals_shown = 3

pub type Rival {
  pub readonly words: List<Word>,
  pub readonly meant: List<Word>,  // the reading that it's a rival to
  pub readonly mark: Mark?,
  pub readonly wit: Int,
}
  // Wherever a rival came from, it's typed by the same keys as the words that were meant.
  claim have_same_keys(@words, @meant)

pub spec fn have_same_keys(words: [Word], meant: [Word]) -> Bool {
  words.size == meant.size
    and every at in 0..words.size { word.has_same_keys(words[at], meant[at]) }
}

// Returns none if the words aren't a reading of the keys that type `meant`.
pub fn Rival.restore(
  take words: List<Word>,
  take meant: List<Word>,
  mark: Mark?,
  wit: Int,
) -> Rival? {
  claim (result is not none) == have_same_keys(words, meant)
  claim if result is some(rival) {
    rival.words == words and rival.meant == meant and rival.mark == mark and rival.wit == wit
  }

  if words.size != meant.size { return none }
  for at, each in words {
    if not each.has_keys(meant[at].keys()) { return none }
  }

  Rival { words, meant, mark, wit }
}

pub fn Rival.with_mark(self, mark: Mark) -> Rival { Rival { ..self, mark } }

pub fn Rival.with_wit(self, wit: Int) -> Rival { Rival { ..self, wit } }

pub fn Rival.text(self) -> Text { sentence.written(@words, @mark).join(" ") }

data Swap { at: Size, word: Word, wit: Int }

// The words match the keys that were pressed, and leave the pinned ones alone.
pub spec fn is_reading_of(words: [Word], slots: [Slot]) -> Bool {
  words.size == slots.size and every at in 0..slots.size {
    matches(words[at], slots[at].keys) and (not slots[at].is_pinned or words[at] == slots[at].word)
  }
}

pub spec fn is_rival_to(rival: Rival, original: Sentence) -> Bool {
  is_reading_of(rival.words, original.slots)
    and rival.meant == original.slots.map(slot => slot.word)
    and rival.mark == original.mark
}

// Each word is the one that was meant, or else a known one.
spec fn adds_no_guess(known: Lexicon, words: [Word], slots: [Slot]) -> Bool {
  words.size == slots.size
    and every at, slot in slots { words[at] == slot.word or known.knows(words[at]) }
}

// Returns a few rivals, funniest first.
pub fn funniest(known: Lexicon, original: Sentence) -> List<Rival> {
  claim every rival in result { is_rival_to(rival, original) }
  claim every rival in result { adds_no_guess(known, rival.words, original.slots) }

  meant = original.words()
  swaps = promising_swaps(known, original.slots, meant)
  attempts = swaps.first_items(swaps_tried).map(swap => List.filled(1, swap)) + [combined(swaps)]
  var found = List<Rival>()
  for attempt in attempts {
    if attempt.is_empty() { continue }
    words = read_with(known, original.slots, attempt)
    if not found.any(rival => rival.words == words) {
      found.push(Rival { wit: total_wit(known, words, meant), words, meant, mark: original.mark })
    }
  }

  found.sort_by(rival => -rival.wit)
  found.truncate(rivals_shown)
  found
}

// Returns the words that a rival may put here. An ended sentence can have a word that this text
// lacks, and a guess would be no rival to that.
fn stand_ins(known: Lexicon, slot: Slot) -> List<Word> {
  if slot.is_pinned or slot.has_no_known_word(known) { [slot.word] } else { slot.choices(known) }
}

// Returns each way to change one word, best first.
fn promising_swaps(known: Lexicon, slots: [Slot], meant: [Word]) -> List<Swap> {
  var swaps = List<Swap>()
  for at, slot in slots {
    for choice in stand_ins(known, slot) {
      if choice != slot.word {
        swaps.push(Swap { at, word: choice, wit: wit(known, meant, at, choice) })
      }
    }
  }

  swaps.sorted_by(swap => -swap.wit)
}

// Returns the best swaps that can be made together.
fn combined(swaps: [Swap]) -> List<Swap> {
  var chosen = List<Swap>()
  for swap in swaps {
    if swap.wit <= 0 or chosen.size == most_swaps_at_once { break }
    if not chosen.any(other => other.at == swap.at) { chosen.push(swap) }
  }

  chosen
}

fn read_with(known: Lexicon, slots: [Slot], swaps: [Swap]) -> List<Word> {
  claim is_reading_of(result, slots) and adds_no_guess(known, result, slots)

  reading.likeliest(known, List.filled_by(slots.size, at => {
    narrowed(stand_ins(known, slots[at]), swaps.first_where(swap => swap.at == at)?.word)
  }))
}

fn narrowed(take choices: List<Word>, wanted: Word?) -> List<Word> {
  claim (result.size > 0) == (choices.size > 0) and every kept in result { choices.has(kept) }

  if wanted is some(only) and choices.has(only) { [only] } else { choices }
}

fn total_wit(known: Lexicon, words: [Word], meant: [Word]) -> Int {
  var total = 0
  for at, shown in words {
    if shown != meant[at] { total += wit(known, words, at, shown) }
  }

  total
}

// Scores `swapped` at position `at`, by its substance and by how well it goes with each neighbor.
fn wit(known: Lexicon, words: [Word], at: Size, swapped: Word) -> Int {
  with_next = if words.get(at + 1) is some(next) { fit(known, swapped, next) } else { 0 }
  substance(swapped.letters.size) + fit(known, words.get(at - 1), swapped) + with_next
}

// The text says little about a rare word, so one lucky pair mustn't outweigh the rest, and a pair
// that it lacks has to cost something.
fn fit(known: Lexicon, previous: Word?, next: Word) -> Int {
  affinity = known.affinity(previous, next)
  if affinity > 0 { min(affinity, 3000) } else { affinity - 1000 }
}

// Nobody laughs at "if" for "he". These are in the units of an affinity, where 1000 is a bit.
table substance(letter_count: Int) -> Int {
  ..=2 => -6000
  3    => 1500
  4    => 2500
  else => 3500
}
