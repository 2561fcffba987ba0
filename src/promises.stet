// The rules that the claims on the notepad, the app and the keys share. None of this runs.
import ./album { Album }
import ./keypad { Letter, key_of }
import ./lexicon { Lexicon }
import ./notepad { Notepad, Spot }
import ./rivals { Rival }
import ./sentence { Slot }
import ./spelling { Spelling }
import ./word { Word }

// Each ended sentence is on its line with the same words, pins and mark. `may_reopen` lets off the
// one with the cursor.
pub spec fn keeps_ended(before: Notepad, after: Notepad, may_reopen: Bool) -> Bool {
  after.sentences.size >= before.sentences.size and every line, was in before.sentences {
    was.mark is none
      or (may_reopen and line == before.line)
      or (after.sentences[line].slots == was.slots and after.sentences[line].mark == was.mark)
  }
}

// Each pinned word is still pinned in its own place, so no two change places or become one.
// `may_repin` lets off the one word that the cursor would pin.
pub spec fn keeps_pins(before: Notepad, after: Notepad, may_repin: Bool) -> Bool {
  after.sentences.size >= before.sentences.size and every line, was in before.sentences {
    if line == before.line {
      keeps_pins_around(before.spot, was.slots, after.sentences[line].slots, may_repin)
    } else {
      keeps_pins_in_place(was.slots, after.sentences[line].slots)
    }
  }
}

spec fn keeps_pins_in_place(before: [Slot], after: [Slot]) -> Bool {
  after.size == before.size and every at, slot in before { not slot.is_pinned or after[at] == slot }
}

// One word may come or go at the cursor, and then those after it move along. A word that goes
// wasn't pinned.
spec fn keeps_pins_around(cursor: Spot, before: [Slot], after: [Slot], may_repin: Bool) -> Bool {
  shift = after.size - before.size
  first_moved = match cursor {
    :on(at) => at + 1
    :before(at) => at
  }

  may_go = cursor is :on(at) and at < before.size and not before[at].is_pinned
  (0 <= shift <= 1 or (shift == -1 and may_go)) and every at, slot in before {
    not slot.is_pinned
      or (may_repin and at == max(first_moved - 1, 0))
      or after.get(if at < first_moved { at } else { at + shift }) == slot
  }
}

// Each pinned word is still pinned in its place, unless a known word is pinned there instead.
pub spec fn keeps_pins_from_guesses(known: Lexicon, before: Notepad, after: Notepad) -> Bool {
  after.sentences.size >= before.sentences.size and every line, was in before.sentences {
    every at, slot in was.slots {
      not slot.is_pinned
        or (after.sentences[line].slots.get(at) is some(now)
          and now.is_pinned
          and (now.word == slot.word or known.knows(now.word)))
    }
  }
}

// Each word still has the keys that were pressed for it, and no word has come or gone. `may_type`
// lets off the one at the cursor.
pub spec fn keeps_keys(before: Notepad, after: Notepad, may_type: Bool) -> Bool {
  after.sentences.size >= before.sentences.size and every line, was in before.sentences {
    if may_type and line == before.line {
      keeps_keys_around(before.spot, was.slots, after.sentences[line].slots)
    } else {
      keeps_keys_in_place(was.slots, after.sentences[line].slots)
    }
  }
}

spec fn keeps_keys_in_place(before: [Slot], after: [Slot]) -> Bool {
  after.size == before.size and every at, slot in before { after[at].keys == slot.keys }
}

spec fn keeps_keys_around(cursor: Spot, before: [Slot], after: [Slot]) -> Bool {
  shift = after.size - before.size
  (first_free, first_moved) = match cursor {
    :on(at) => (Int(at), at + 1)
    :before(at) => (Int(at), Int(at))
  }

  -1 <= shift <= 1 and every at, slot in before {
    first_free <= at < first_moved
      or after.get(if at < first_free { at } else { at + shift })?.keys == slot.keys
  }
}

// Each unfinished sentence still is. `may_end` lets off the one with the cursor.
pub spec fn keeps_open(before: Notepad, after: Notepad, may_end: Bool) -> Bool {
  after.sentences.size >= before.sentences.size and every line, was in before.sentences {
    was.mark is not none or (may_end and line == before.line) or after.sentences[line].mark is none
  }
}

// Each sentence is set aside only if it was, and still is unless it has lost its last word.
// `may_toggle` lets off the one with the cursor.
pub spec fn keeps_aside(before: Notepad, after: Notepad, may_toggle: Bool) -> Bool {
  after.sentences.size >= before.sentences.size and every line, was in before.sentences {
    (may_toggle and line == before.line)
      or after.sentences[line].is_aside == (was.is_aside and after.sentences[line].slots.size > 0)
  }
}

// The cursor is where it was, and no sentence but its own has changed, come or gone.
pub spec fn keeps_all_but_current(before: Notepad, after: Notepad) -> Bool {
  after.line == before.line
    and after.spot == before.spot
    and after.sentences.size == before.sentences.size
    and every line, was in before.sentences { line == before.line or after.sentences[line] == was }
}

// The cursor's sentence has taken all these words if it could, and otherwise nothing has changed.
// Nor has it if the sentence already read that way.
pub spec fn takes_whole(before: Notepad, after: Notepad, words: [Word]) -> Bool {
  was = before.current()
  if not sentence.can_adopt(was, words) or sentence.shows(was.slots, words) {
    return after == before
  }

  keeps_all_but_current(before, after)
    and sentence.has_adopted(was.slots, after.current().slots, words)
}

// Each kept rival is still kept, unless it has the words of the one that she let go.
pub spec fn keeps_rivals(before: Album, after: Album, let_go: Rival?) -> Bool {
  every rival in before.kept {
    (let_go is some(chosen) and chosen.words == rival.words) or after.kept.has(rival)
  }
}

// Each word that she spelled is still hers, and each known word is still known. `forgotten` is let
// off, but only if she spelled it.
pub spec fn keeps_words(before: Lexicon, after: Lexicon, forgotten: Word?) -> Bool {
  every each: Word {
    if before.spelled.has(each) {
      forgotten == each or (after.spelled.has(each) and after.knows(each))
    } else {
      not before.knows(each) or after.knows(each)
    }
  }
}

// No word has become known or stopped being so, and she has spelled the same ones.
pub spec fn knows_the_same(before: Lexicon, after: Lexicon) -> Bool {
  after.spelled == before.spelled and every each: Word { after.knows(each) == before.knows(each) }
}

// Each unfinished sentence shows its likeliest reading, whether or not it has the cursor.
pub spec fn shows_likeliest(known: Lexicon, pad: Notepad) -> Bool {
  every each in pad.sentences {
    each.mark is not none or sentence.is_likeliest(known, each.slots)
  }
}

// A letter that's on the marked key takes that place, and she's one step on, even from the last.
// Any other changes nothing.
pub spec fn types_letter(before: Spelling, after: Spelling, letter: Letter) -> Bool {
  if before.keys.get(before.at) != key_of(letter) { return after == before }
  after.at == before.at + 1
    and after.word.letters == before.word.letters.with_item_at(before.at, letter)
}
