// Short ways to write keys and words in tests.
import ./keypad { Key }
import ./word { Word }

pub fn keys_for(typed: Str) -> List<Key> {
  typed.char_list().map(char => keypad.pressed_by(char) else panic("no key types {char}"))
}

pub fn word_for(text: Str) -> Word { Word.parse(text) else panic("{text} isn't a word") }
