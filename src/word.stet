// A word, and the keys that type it.
import ./keypad { Key, Letter, key_of, letter_of }

// An apostrophe has no key, so it's kept apart, as the position of the letter that follows it.
pub data Word { letters: List<Letter>, apostrophes: List<Size> = [] }

// A word matches when it has one letter for each key, and that letter is on that key.
pub spec fn matches(word: Word, keys: [Key]) -> Bool {
  word.letters.size == keys.size
    and every at in 0..keys.size { key_of(word.letters[at]) == keys[at] }
}

pub spec fn has_same_keys(one: Word, other: Word) -> Bool {
  one.letters.size == other.letters.size
    and every at in 0..one.letters.size { key_of(one.letters[at]) == key_of(other.letters[at]) }
}

pub fn Word.keys(self) -> List<Key> {
  claim matches(self, result)

  @letters.map(letter => key_of(letter))
}

pub fn Word.has_keys(self, keys: [Key]) -> Bool {
  claim result == matches(self, keys)

  if @letters.size != keys.size { return false }
  for at, letter in @letters {
    if key_of(letter) != keys[at] { return false }
  }

  true
}

// Returns how many keys, from the start, are the same as this word's.
pub fn Word.agreement(self, keys: [Key]) -> Size {
  for at, letter in @letters {
    if keys.get(at) != key_of(letter) { return at }
  }

  @letters.size
}

// Reads a word such as "Don't". An apostrophe counts only between two letters.
pub fn Word.parse(text: Str) -> Word? {
  var word = Word { letters: [] }
  for part in text.split('\'') {
    if part.is_empty() { continue }
    if not word.letters.is_empty() { word.apostrophes.push(word.letters.size) }
    for char in part.chars { word.letters.push(try letter_of(char)) }
  }

  if word.letters.is_empty() { none } else { word }
}

// Returns the word in lower case, apart from "I" and its contractions.
pub fn Word.text(self, is_capitalized: Bool = false) -> Text {
  is_i = @letters.first() == 'i' and (@letters.size == 1 or @apostrophes.has(1))
  var text = ""
  for at, letter in @letters {
    if @apostrophes.has(at) { text.push('\'') }
    text.push(if at == 0 and (is_capitalized or is_i) { letter.upper_ascii() } else { letter })
  }

  text
}
