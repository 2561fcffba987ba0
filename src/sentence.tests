import random
import ./helpers {
  every_reading, lexicon_of, sentence_for, small_lexicon, total_surprise, word_for,
}
import ./model { Odds }

test "erasing a word lets the one before it change back" {
  known = small_lexicon()
  var typed = sentence_for(known, "4663 47")
  expect typed.text() == "Home is"
  typed.revise(known, 1, :erase_key)
  typed.revise(known, 1, :erase_key)
  expect typed.text() == "Good"
}

test "the words on both sides of a pin are chosen to suit it" {
  known = lexicon_of("Go home soon. Go home soon. In good room.")
  var typed = sentence_for(known, "46 4663 7666")
  expect typed.text() == "Go home soon"
  typed.revise(known, 1, :pin(word_for("good")))
  expect typed.text() == "In good room"
  typed.revise(known, 1, :unpin)
  expect typed.text() == "Go home soon"
}

test "a pinned word can't be typed over" {
  known = small_lexicon()
  var typed = sentence_for(known, "4663")
  typed.revise(known, 0, :pin(word_for("hood")))
  expect typed.revise(known, 0, each(:extend(:two), :erase_key)) fails :pinned
  expect typed.text() == "Hood"
}

test "a pin has to match the keys, and a revision needs a word" {
  known = small_lexicon()
  var typed = sentence_for(known, "4663")
  expect typed.revise(known, 0, :pin(word_for("cat"))) fails :other_keys
  expect typed.revise(known, 1, :unpin) fails :no_word
  expect typed.revise(known, 2, :start(:two)) fails :no_word
}

test "an ended sentence is read again only when it's reopened" {
  known = small_lexicon()
  var typed = sentence_for(known, "4663 47")
  typed.end(:question)
  expect typed.revise(known, 0, each(:start(:two), :erase_key, :unpin)) fails :ended
  expect typed.end(:period) fails :ended
  expect typed.text() == "Home is?"
  typed.reopen(lexicon_of("Gone is the day."))
  expect typed.text() == "Gone is"
}

test "an empty sentence can't be ended" {
  var empty = Sentence.new()
  expect empty.end(:period) fails :no_word
}

type Step = pin(u8) | unpin | erase_key | extend(Key)

test "after any revisions, no reading that keeps the pins is likelier" (steps: List<(u8, Step)>) {
  known = small_lexicon()
  var typed = sentence_for(known, "if go home cat cook")
  for (position, step) in steps.first_items(12) {
    if typed.slots.is_empty() { break }
    at = position % typed.slots.size
    offers = known.offers(typed.slots[at].keys)
    typed.revise(known, at, match step {
      :pin(choice) => :pin(offers[choice % offers.size])
      :unpin => :unpin
      :erase_key => :erase_key
      :extend(key) => :extend(key)
    }) catch :pinned {}

    allowed = typed.slots.map(slot => {
      if slot.is_pinned { List.filled(1, slot.word) } else { known.offers(slot.keys) }
    })

    least = every_reading(allowed).map(words => total_surprise(known, words)).min()
    expect total_surprise(known, typed.words()) == least
  }
}

test "with any text and any pins, the reading is the model's likeliest" (seed: u64) {
  var rng = random.new(seed)
  pieces = model.draw_pieces(edit rng)
  known = lexicon_of(model.prose_of(pieces))
  words = ["good", "home", "hoof", "go", "in", "well", "a", "b", "zzz"]
  meant = List.filled_by(1 + rng.below(6), _ => words[rng.below(words.size)])
  var typed = sentence_for(known, meant.join(" "))
  for _ in 0..3 {
    expect Odds.of(pieces)
      .is_likeliest(typed.slots.map(slot => (slot.word.text().lower_ascii(), slot.is_pinned)))
    at = rng.below(meant.size)
    typed.revise(known, at, :pin(word_for(meant[at])))
  }
}

fn words_for(text: Str) -> List<Word> { text.words().map(each => word_for(each)) }

fn Sentence.pins(self) -> Text {
  helpers.text_of(@slots.filter(slot => slot.is_pinned).map(slot => slot.word))
}

// Returns what's pinned once the likeliest reading, "go home soon", has adopted these words.
fn pins_to_adopt(words: Str) -> Text {
  known = lexicon_of("Go home soon. Go home soon. In good room.")
  var typed = sentence_for(known, "46 4663 7666")
  typed.adopt(known, words_for(words)) catch _ { panic("they have the same keys") }
  expect typed.words() == words_for(words)
  typed.pins()
}

test pins_to_adopt {
  "go home soon" => ""
  "in good room" => "in good room"
  "go good soon" => "go good soon"  // Both neighbors would change to suit "good".
  "in home soon" => "in home"       // Pinning "home" holds "soon" too.
  "go home room" => "go room"       // Pinning "go" holds "home" too.
  "go hoof soon" => "hoof"          // The text lacks it.
}

test "a pin that a later one makes needless is taken away again" {
  // With "room" pinned it reads "in good room", and with "go" pinned too, "go good room".
  known = lexicon_of("Go home soon. ".repeat(9) + "In good room. ".repeat(6) + "Go good room.")
  var typed = sentence_for(known, "46 4663 7666")
  typed.adopt(known, words_for("go home room"))
  expect typed.text() == "Go home room" and typed.pins() == "home room"
}

test "words that can't all be adopted change nothing" {
  known = small_lexicon()
  var typed = sentence_for(known, "228 47 4663"), empty = Sentence.new()
  typed.revise(known, 2, :pin(word_for("home")))
  before = typed
  other_keys = each("", "bat is", "bat is home in", "bat in home", "bati s home")
  expect typed.adopt(known, words_for(other_keys)) fails :other_keys
  expect empty.adopt(known, words_for(other_keys)) fails :other_keys
  expect typed.adopt(known, words_for("bat is gone")) fails :pinned
  expect typed == before

  typed.end(:period)
  expect typed.adopt(known, words_for("bat is home")) fails :ended
  typed.adopt(known, words_for("cat is home"))
  expect typed == Sentence { ..before, mark: :period }
}

test "with any text and any pins, adopted words stay, with no needless pin" (seed: u64) {
  var rng = random.new(seed)
  pieces = model.draw_pieces(edit rng)
  known = lexicon_of(model.prose_of(pieces))
  twins = ["good home gone hoof", "go in", "well we'll", "a b", "zzz yyy"]
  choices = List.filled_by(1 + rng.below(6), _ => words_for(twins[rng.below(twins.size)]))
  var typed = sentence_for(known, choices.map(column => keypad.digits(column[0].keys())).join(" "))
  for at, column in choices {
    if rng.below(6) == 0 {
      typed.revise(known, at, :pin(column[rng.below(column.size)]))
    }
  }

  var wanted = List<Word>()
  for at, slot in typed.slots {
    stays = slot.is_pinned or rng.below(2) == 0
    wanted.push(if stays { slot.word } else { choices[at][rng.below(choices[at].size)] })
  }

  before = typed
  typed.adopt(known, wanted)
  expect typed.words() == wanted
  expect Odds.of(pieces)
    .is_likeliest(typed.slots.map(slot => (slot.word.text().lower_ascii(), slot.is_pinned)))
  for at, was in before.slots {
    var freer = copy typed
    freer.revise(known, at, :unpin)
    expect typed.slots[at].is_pinned
      == (was.is_pinned or was.word != wanted[at] or freer.words() != wanted)
  }
}
