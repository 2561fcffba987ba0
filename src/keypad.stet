// The eight keys, and the letters that each one stands for.

pub type Letter = u8 where 'a' <= it <= 'z'

pub table Key | digit: Char | letters: Str | commonest: Letter {
  two         | '2'         | "abc"        | 'a'
  three       | '3'         | "def"        | 'e'
  four        | '4'         | "ghi"        | 'i'
  five        | '5'         | "jkl"        | 'l'
  six         | '6'         | "mno"        | 'o'
  seven       | '7'         | "pqrs"       | 's'
  eight       | '8'         | "tuv"        | 't'
  nine        | '9'         | "wxyz"       | 'y'
}

pub fn key_of(letter: Letter) -> Key {
  // A letter is typed by the one key that it's printed on.
  claim every key: Key { (key == result) == key.letters.has(letter) }

  match letter {
    'a'..='c' => :two
    'd'..='f' => :three
    'g'..='i' => :four
    'j'..='l' => :five
    'm'..='o' => :six
    'p'..='s' => :seven
    't'..='v' => :eight
    else => :nine
  }
}

// Returns the letter that a character is, in either case.
pub fn letter_of(char: Char) -> Letter? { Letter.of(try u8.of(Int(char.lower_ascii()))) }

// Returns the key that a character presses: its own digit, or any letter that's on it.
pub fn pressed_by(char: Char) -> Key? {
  if letter_of(char) is some(letter) { return key_of(letter) }
  Key.all.first_where(key => key.digit == char)
}

pub fn digits(keys: [Key]) -> Text { keys.map(key => "{key.digit}").join("") }

test "a key is pressed by its digit and by each of its letters" {
  key = each(Key.all)
  expect pressed_by(key.digit) == key
  for char in (key.letters + key.letters.upper_ascii()).chars { expect pressed_by(char) == key }
}

test "other characters press nothing" {
  expect pressed_by(each('0', '1', '\'', '`', '{', 'é', 'š')) is none
}

expect digits([:four, :six, :six, :three]) == "4663"
