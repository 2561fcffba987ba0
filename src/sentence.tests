import random
import ./helpers {
  every_reading, lexicon_of, sentence_for, small_lexicon, total_surprise, word_for,
}
import ./model { Odds }

test "erasing a word lets the one before it change back" {
  known = small_lexicon()
  var typed = sentence_for(known, "4663 47")
  expect typed.text() == "Home is"
  typed.revise(known, 1, :erase_key)
  typed.revise(known, 1, :erase_key)
  expect typed.text() == "Good"
}

test "the words on both sides of a pin are chosen to suit it" {
  known = lexicon_of("Go home soon. Go home soon. In good room.")
  var typed = sentence_for(known, "46 4663 7666")
  expect typed.text() == "Go home soon"
  typed.revise(known, 1, :pin(word_for("good")))
  expect typed.text() == "In good room"
  typed.revise(known, 1, :unpin)
  expect typed.text() == "Go home soon"
}

test "a pinned word can't be typed over" {
  known = small_lexicon()
  var typed = sentence_for(known, "4663")
  typed.revise(known, 0, :pin(word_for("hood")))
  expect typed.revise(known, 0, each(:extend(:two), :erase_key)) fails :pinned
  expect typed.text() == "Hood"
}

test "a pin has to match the keys, and a revision needs a word" {
  known = small_lexicon()
  var typed = sentence_for(known, "4663")
  expect typed.revise(known, 0, :pin(word_for("cat"))) fails :wrong_keys
  expect typed.revise(known, 1, :unpin) fails :no_word
  expect typed.revise(known, 2, :start(:two)) fails :no_word
}

test "an ended sentence is read again only when it's reopened" {
  known = small_lexicon()
  var typed = sentence_for(known, "4663 47")
  typed.end(:question)
  expect typed.revise(known, 0, each(:start(:two), :erase_key, :unpin)) fails :ended
  expect typed.end(:period) fails :ended
  expect typed.text() == "Home is?"
  typed.reopen(lexicon_of("Gone is the day."))
  expect typed.text() == "Gone is"
}

test "an empty sentence can't be ended" {
  var empty = Sentence.new()
  expect empty.end(:period) fails :no_word
}

type Step = pin(u8) | unpin | erase_key | extend(Key)

test "after any revisions, no reading that keeps the pins is likelier" (steps: List<(u8, Step)>) {
  known = small_lexicon()
  var typed = sentence_for(known, "if go home cat cook")
  for (position, step) in steps.first_items(12) {
    if typed.slots.is_empty() { break }
    at = position % typed.slots.size
    offers = known.offers(typed.slots[at].keys)
    typed.revise(known, at, match step {
      :pin(choice) => :pin(offers[choice % offers.size])
      :unpin => :unpin
      :erase_key => :erase_key
      :extend(key) => :extend(key)
    }) catch :pinned {}

    allowed = typed.slots.map(slot => {
      if slot.is_pinned { List.filled(1, slot.word) } else { known.offers(slot.keys) }
    })

    least = every_reading(allowed).map(words => total_surprise(known, words)).min()
    expect total_surprise(known, typed.words()) == least
  }
}

test "with any text and any pins, the reading is the model's likeliest" (seed: u64) {
  var rng = random.new(seed)
  pieces = model.draw_pieces(edit rng)
  known = lexicon_of(model.prose_of(pieces))
  words = ["good", "home", "hoof", "go", "in", "well", "a", "b", "zzz"]
  meant = List.filled_by(1 + rng.below(6), _ => words[rng.below(words.size)])
  var typed = sentence_for(known, meant.join(" "))
  for _ in 0..3 {
    expect Odds.of(pieces)
      .is_likeliest(typed.slots.map(slot => (slot.word.text().lower_ascii(), slot.is_pinned)))
    at = rng.below(meant.size)
    typed.revise(known, at, :pin(word_for(meant[at])))
  }
}
