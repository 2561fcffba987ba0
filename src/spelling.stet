// Spelling out a word, by choosing a letter for each of the keys that were pressed for it.
import ./keypad { Key, Letter, key_of }
import ./sentence { Slot }
import ./word { Word, matches }

pub type Spelling {
  pub readonly keys: List<Key>,
  pub readonly word: Word,
  pub readonly at: Size,  // the letter that's being chosen, or one past the last
}
  claim @at <= @keys.size and matches(@word, @keys)
  claim every method { @keys == old @keys }

// Why a spelling wasn't changed.
pub type Slip = not_on_key(Key) | past_end

pub fn Spelling.new(slot: Slot) -> Spelling { Spelling { keys: slot.keys, word: slot.word, at: 0 } }

// Returns the key of the letter that's being chosen, or none if she's past the end.
pub fn Spelling.key(self) -> Key? { @keys.get(@at) }

// Moves `step` letters along the word, and stops at the first or just past the last.
pub fn Spelling.move(edit self, step: Int) { @at = (@at + step).clamp(0, @keys.size) }

// Changes the letter to the one that's `step` places on around its key.
pub fn Spelling.turn(edit self, step: Int) {
  letters = @key()?.letters else fail Slip.past_end
  position = letters.find(@word.letters[@at]) else panic("a letter is on its own key")
  @set(Letter(letters[(position + step).floor_mod(letters.size)]))
}

// Turns the letter one place on, if this is its key.
pub fn Spelling.press(edit self, pressed: Key) {
  @check_key(pressed)
  @turn(1)
}

// Chooses a letter outright, and goes on to the next. If she wants an apostrophe in between, she'll
// type that too.
pub fn Spelling.choose(edit self, letter: Letter) {
  @set(letter)
  next = @at + 1
  @word.apostrophes.retain(other => other != next)
  @move(1)
}

fn Spelling.set(edit self, letter: Letter) {
  @check_key(key_of(letter))
  @word.letters[@at] = letter
}

fn Spelling.check_key(self, pressed: Key) {
  key = @key() else fail Slip.past_end
  if pressed != key { fail Slip.not_on_key(key) }
}

// Puts an apostrophe before this letter, or takes it away. A word can't begin or end with one.
pub fn Spelling.toggle_apostrophe(edit self) {
  at = @at
  if at == @keys.size { fail Slip.past_end }
  if @word.apostrophes.has(at) {
    @word.apostrophes.retain(other => other != at)
  } else if at > 0 {
    @word.apostrophes.push(at)
    @word.apostrophes.sort()
  }
}
