// Spelling out a word, by choosing a letter for each of the keys that were pressed for it.
import ./keypad { Key, Letter, key_of }
import ./sentence { Slot }
import ./word { Word, matches }

pub type Spelling {
  pub readonly keys: List<Key>,
  pub readonly word: Word,
  pub readonly at: Size,  // the letter that's being chosen
}
  claim @at < @keys.size and matches(@word, @keys)
  claim every method { @keys == old @keys }

pub data NotOnKey { key: Key }

pub fn Spelling.new(slot: Slot) -> Spelling { Spelling { keys: slot.keys, word: slot.word, at: 0 } }

pub fn Spelling.key(self) -> Key { @keys[@at] }

// Moves `step` letters along the word, and stops at either end.
pub fn Spelling.move(edit self, step: Int) { @at = (@at + step).clamp(0, @keys.size - 1) }

// Changes the letter to the one that's `step` places on around its key.
pub fn Spelling.turn(edit self, step: Int) {
  letters = @key().letters
  position = letters.find(@word.letters[@at]) else panic("a letter is on its own key")
  @set(Letter(letters[(position + step).floor_mod(letters.size)]))
}

// Chooses a letter outright, and goes on to the next. If she wants an apostrophe in between, she'll
// type that too.
pub fn Spelling.choose(edit self, letter: Letter) {
  @set(letter)
  next = @at + 1
  @word.apostrophes.retain(other => other != next)
  @move(1)
}

fn Spelling.set(edit self, letter: Letter) {
  if key_of(letter) != @key() { fail NotOnKey { key: @key() } }
  @word.letters[@at] = letter
}

// Puts an apostrophe before this letter, or takes it away. A word can't begin with one.
pub fn Spelling.toggle_apostrophe(edit self) {
  at = @at
  if @word.apostrophes.has(at) {
    @word.apostrophes.retain(other => other != at)
  } else if at > 0 {
    @word.apostrophes.push(at)
    @word.apostrophes.sort()
  }
}
