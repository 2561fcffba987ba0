// How the page, the readings, a spelling and the keypad are drawn. What the keys do is tested in
// src/features/.
import ./corpus { village_text }
import ./keyboard {
  backspace, delete, down, end, enter, escape, home, left, page_down, page_up, right, tab, up,
}
import ./window { after, cyan, lit_key, magenta, marked_letter, red, yellow }

test "the first screen shows the keys and what to try" {
  expect after("").screen().contains(each("abc", "wxyz", "Try 4663"))
}

test "a long list of readings scrolls to the one that's showing" {
  var window = after("4663", "good home gone hood hoof hone goof imme inne hond")
  expect window.screen().contains("│  good  home  gone  hood  hoof  hone ")
  window.press(down.repeat(9))
  expect window.screen().contains("│ …  goof  imme  inne  hond ")
}

test "a narrow window still shows the reading and the letter that she's choosing" {
  expect after("4663" + down.repeat(2), size: (40, 24)).screen().contains(" hood ")
  expect after("222222229*" + " ".repeat(8), size: (40, 24)).screen().contains(" y ")
}

test "the page scrolls to the cursor" {
  expect after("364.".repeat(40) + "228").screen().contains("│ Cat ")
  long = "228 " + "364 ".repeat(150) + "2378"
  expect after(long + " 843").screen().contains("best") and not after(long).screen().contains("Cat")
  expect after(long + home).screen().contains("Cat dog")
}

test "any size of terminal can be drawn" {
  size = (each(0, 1, 5, 6, 7, 20), each(0, 1, 11, 12, 13))
  typed = "4663 47.22222222222222222222222 364 " + each("", "-")
  expect after(typed, size: size).frame.rows == size.1
}

test "the keys and the cursor move along with the words of a sentence that's set aside" {
  expect after("4663 47-").screen().contains(each("│ ~ Home is ", "│   4663 47 "))
  typed = "4663 47" + each(" ", home)
  (column, row) = after(typed).frame.cursor else panic("the cursor is in a gap")
  expect after("{typed}-").frame.cursor == (column + 2, row)
}

test "a word is cyan while it can change, and has no color once its sentence has ended" {
  expect after("843 364 ").drawn_in(cyan) == ["The", "dog"]
  expect after("843{enter} 364 999.").drawn_in(each(cyan, yellow, red)).is_empty()
}

test "a word is magenta for one key after it has changed" {
  var window = after("4663 47")
  expect window.drawn_in(magenta).first_items(1) == ["Home"] and window.drawn_in(cyan).is_empty()
  window.press(" ")
  expect window.drawn_in(cyan) == ["Home", "is"]
}

test "a pinned word is yellow and underlined, even if it's a guess" {
  expect after("843{enter} 364 999{enter} 47").drawn_in(yellow) == ["The", "wyy"]
  expect after("4663{down}").drawn_in(Style { ..yellow, reverse: true }) == ["Gone", "gone"]
  expect after("843{enter}{enter} 47").drawn_in(yellow).is_empty()
}

test "a guess is red until it's spelled" {
  expect after("468 364 ").drawn_in(red) == ["Hot"]
  expect after("468 ").drawn_in(red) == ["Hot", "a guess (* spells it)"]
  expect after("468 468*gnu{enter} 364").drawn_in(red).is_empty()
}

test "the word at the cursor is reversed, on the page and among its readings" {
  window = after("4663 364{left}")
  expect window.drawn_in(Style { ..cyan, reverse: true }) == ["Good"]
  expect window.drawn_in(Style { reverse: true }) == ["good"]
}

fn lit_keys(typed: Str) -> Text {
  lit = after(typed, village_text).drawn_in(lit_key).join(" ")
  keypad.digits(Key.all.filter(key => lit.chars.has(key.digit) or lit.contains(key.letters)))
}

// The keypad lights the key that she just pressed, or the one whose letter she's choosing.
test lit_keys {
  "4663"   => "3"
  "4663 "  => ""
  "4663*"  => "4"
  "4663* " => "6"
}

test "the letter that's being spelled is reversed" {
  expect after("364* ").drawn_in(marked_letter) == ["o"]
}

test "past the end of a spelling, no letter or key is marked, and the help offers only what works" {
  typed = "364*" + each("dog", "   ", " ".repeat(9))
  window = after(typed)
  expect window.drawn_in(marked_letter).is_empty() and window.drawn_in(lit_key).is_empty()
  expect window.screen().lines().last_items(2).map(row => copy row.trim())
    == ["Backspace or ← back to the last letter", "Enter pin and learn the word   Esc cancel"]
  expect after(typed + backspace).drawn_in(marked_letter) == ["g"]
  expect after(typed + escape).screen() == after("364*{escape}").screen()
}

test "past the end of a long spelling, its last letter is still in sight" {
  expect after("222222229*" + " ".repeat(9), size: (40, 24)).screen().contains(" y ")
}

type Columns = Int where 30 <= it <= 120
type LetterCount = Int where 1 <= it <= 40

test "at any width, the letter that's being spelled is in sight" (
  columns: Columns,
  passed: LetterCount,
  has_apostrophes: Bool,
) {
  step = if has_apostrophes { " '" } else { " " }
  window = after("2".repeat(passed) + "9222*" + step.repeat(passed), "", (columns, 24))
  expect window.drawn_in(marked_letter) == ["y"]
}

type ReadingSize = Int where 2 <= it <= 10
type ReadingSteps = Int where 1 <= it <= 8

test "at any width, the reading that's showing is in sight" (
  columns: Columns,
  size: ReadingSize,
  steps: ReadingSteps,
) {
  words =
    ["aa", "ab", "ac", "ba", "bb", "bc", "ca", "cb", "cc"].map(tail => tail.pad_start(size, 'a'))
  window = after("2".repeat(size) + " " + down.repeat(steps), words.join(" "), (columns, 24))
  expect window.drawn_in(Style { ..yellow, reverse: true }) == [words[steps]]
}

const some_keys = [
  "4663",
  "228",
  "2",
  "7",
  "g",
  " ",
  ".",
  "*",
  "-",
  "'",
  enter,
  tab,
  backspace,
  down,
  left,
  home,
  up,
  right,
  end,
  page_up,
  page_down,
  delete,
]

test "whatever is pressed, the word at the cursor shows with its keys" (choices: List<u8>) {
  var window = after("")
  for choice in choices.first_items(60) {
    window.press(some_keys[choice % some_keys.size])
    if window.state.pad.focused_slot() is some(slot) and slot.keys.size <= 16 {
      expect window.screen().lower_ascii().contains(slot.word.text().lower_ascii())
      expect window.screen().contains(keypad.digits(slot.keys))
    }
  }
}
