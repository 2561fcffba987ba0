// A slow model of the odds, on plain strings. It shares no code with the program, and mustn't.
import random { Rng }

// A piece of a text, and what it counts as: a word, "." for the end of a sentence, ";" for
// something that parts a pair, or "" for nothing. Most of the words share their keys with another.
pub table Piece | written: Str | counts_as: Str {
  good          | "good"       | "good"
  loud_good     | "GOOD,"      | "good"
  home          | "Home"       | "home"
  gone          | "“göne”"     | "gone"
  go            | "go"         | "go"
  inside        | "in\n"       | "in"
  well          | "well"       | "well"
  we_will       | "we’ll"      | "we'll"
  a             | "a"          | "a"
  b             | "b"          | "b"
  full_stop     | "."          | "."
  question      | "?"          | "."
  blank_line    | "\n\n"       | "."
  semicolon     | ";"          | ";"
  number        | "42"         | ";"
  half          | "½"          | ";"
  closing_quote | "’"          | ""
}

pub fn draw_pieces(edit rng: Rng) -> List<Piece> {
  List.filled_by(rng.below(50), _ => Piece.all[rng.below(Piece.all.size)])
}

pub fn prose_of(pieces: [Piece]) -> Text { pieces.map(piece => piece.written).join(" ") }

pub fn digits_of(word: Str) -> Text {
  var digits = ""
  for letter in word.lower_ascii().bytes {
    if letter != '\'' {
      digits.add("{Char("22233344455566677778889999"[letter - 'a'])}")
    }
  }

  digits
}

pub type Odds {
  pairs: List<(Text, Text)>,            // each word of the text, after what came before it
  new_words: List<Text> = [],           // those that she spelled, and that the text lacks
  pub teaching: List<List<Text>> = [],  // the words of each ended sentence that isn't set aside
}

pub fn Odds.of(pieces: [Piece]) -> Odds {
  var pairs = List<(Text, Text)>(), previous = "."
  for piece in pieces {
    if piece.counts_as.is_empty() { continue }
    if piece.counts_as is not "." | ";" { pairs.push((previous, piece.counts_as)) }
    previous = piece.counts_as
  }

  Odds { pairs }
}

// The text has these words, each as a sentence of its own.
pub fn Odds.of_words(words: [Text]) -> Odds { Odds { pairs: words.map(word => (".", word)) } }

pub fn Odds.add_spelled(edit self, word: Str) {
  if not @knows(word) { @new_words.push(word) }
}

pub fn Odds.forget(edit self, word: Str) { @new_words.retain(other => other != word) }

pub fn Odds.knows(self, word: Str) -> Bool {
  @pairs.any(pair => pair.1 == word) or @new_words.any(own => own == word)
}

// Each known word of her sentences, after what came before it. Any other is like a number.
fn Odds.taught(self) -> List<(Text, Text)> {
  var taught = List<(Text, Text)>()
  for words in @teaching {
    var previous = "."
    for word in words {
      if @knows(word) { taught.push((previous, word)) }
      previous = if @knows(word) { copy word } else { ";" }
    }
  }

  taught
}

pub fn Odds.uses(self, word: Str) -> Int { @taught().count(pair => pair.1 == word) }

// Her sentences stand in the text three more times.
fn Odds.all_pairs(self) -> List<(Text, Text)> {
  taught = @taught()
  @pairs + taught + taught + taught
}

// A new word counts as seen three times.
fn Odds.seen(self) -> List<Text> {
  @all_pairs().map(pair => copy pair.1) + @new_words + @new_words + @new_words
}

// Her new words come first. The others go commonest first, then by the text alone, and then in the
// order that the text first has them.
pub fn Odds.words_for(self, digits: Str) -> List<Text> {
  seen = @seen()
  in_text = @pairs.map(pair => copy pair.1)
  others = Set.of(in_text).keys().sorted_by(word => {
    (-seen.count(each => each == word), -in_text.count(each => each == word))
  })

  (@new_words + others).filter(word => digits_of(word) == digits)
}

// The nearest word's keys agree with these for longest. Of equals, it's the text's commonest, and
// else the first that she spelled.
fn Odds.nearest(self, digits: Str) -> Text? {
  in_text = @pairs.map(pair => copy pair.1)
  known = in_text.sorted_by(word => -in_text.count(each => each == word)) + @new_words
  for size in reverse 1..=digits.size {
    if known.first_where(word => digits_of(word).starts_with(digits[..size])) is some(found) {
      return found
    }
  }

  none
}

// Each letter is the nearest word's if that's on the key, and else the key's commonest.
pub fn Odds.guess(self, digits: Str) -> Text {
  nearest = (@nearest(digits) else "").replace("'", "")
  var guess = ""
  for at, digit in digits.bytes {
    letter = if digits_of(nearest).get(at) == digit { nearest[at] } else { "aeilosty"[digit - '2'] }
    guess.push_char(Char(letter))
  }

  guess
}

// Witten and Bell's estimate, over single words that each count once more than they were seen.
pub fn Odds.chance(self, previous: Str, next: Str) -> F64 {
  seen = @seen()
  alone = F64(seen.count(word => word == next) + 1) / F64(seen.size + Set.of(seen).size + 1)
  followers = @all_pairs().filter(pair => pair.0 == previous).map(pair => copy pair.1)
  if followers.is_empty() { return alone }
  kinds = F64(Set.of(followers).size)
  (F64(followers.count(word => word == next)) + kinds * alone) / (F64(followers.size) + kinds)
}

fn Odds.best_chance(self, previous: Str, choices: [List<Text>]) -> F64 {
  [first, ..] = choices else return 1.0
  var best = 0.0
  for next in first {
    best = max(best, @chance(previous, next) * @best_chance(next, choices[1..]))
  }

  best
}

// Tries every reading that keeps the pins. The program rounds each pair to a thousandth of a bit,
// so two readings that are that close for each word count as a tie.
pub fn Odds.is_likeliest(self, shown: [(Text, Bool)]) -> Bool {
  alone = shown.map(((word, _)) => List.filled(1, copy word))
  var choices = copy alone
  for at, (word, is_pinned) in shown {
    known = @words_for(digits_of(word))
    if not is_pinned and not known.is_empty() { choices[at] = known }
    if not choices[at].has(word) { return false }
  }

  (@best_chance(".", choices) / @best_chance(".", alone)).log2() <= 0.001 * F64(shown.size)
}
