// A Session runs the view with no terminal.
import ./corpus { village_text }
import ./helpers { lexicon_of, small_lexicon }
import ./lexicon { Lexicon }
import ./saved

const up = "\x1b[A"
const down = "\x1b[B"
const left = "\x1b[D"
const end_key = "\x1b[F"
const home = "\x1b[H"
const page_up = "\x1b[5~"
const delete = "\x1b[3~"

fn frame_after(typed: Str, size: (Int, Int) = (80, 24)) -> tui.Frame {
  frame_with(small_lexicon(), typed, size)
}

fn frame_with(known: Lexicon, typed: Str, size: (Int, Int)) -> tui.Frame {
  var state = App.new(known)
  press(edit state, typed, size)
}

fn press(edit state: App, typed: Str, size: (Int, Int) = (80, 24)) -> tui.Frame {
  var session = ui.Session.new(size)
  session.send_keys(typed, uses_alt: false)
  render(edit session, edit state)
}

fn render(edit session: ui.Session, edit state: App) -> tui.Frame {
  session.render((edit provider) => with ui.View = edit provider { show(edit state) })
}

fn screen_after(typed: Str) -> Text { frame_after(typed).text() }

test "the first screen shows the keys and what to try" {
  expect screen_after("").contains(each("abc", "wxyz", "Try 4663"))
}

test "an earlier word flickers into sense, above its keys" {
  expect screen_after("4663").contains("│ Good ")
  expect screen_after("4663 47").contains(each("│ Home is ", "│ 4663 47 ", "good → home"))
}

test "a letter does no more than press its key" {
  expect screen_after("HOOF gp") == screen_after("4663047")
}

test "she goes back and pins a reading" {
  screen = screen_after("4663 47{left}{down}")
  expect screen.contains(each("│ Good is ", "Readings of 4663, pinned", "home  good  gone  hood"))
}

// Returns the cursor's sentence, with each pinned word in brackets.
fn line_of(state: App) -> Text {
  current = state.pad.current()
  texts = sentence.written(current.words(), current.mark)
  List
    .filled_by(texts.size, at => {
      if current.slots[at].is_pinned { "[{texts[at]}]" } else { copy texts[at] }
    })
    .join(" ")
}

test "after Home, she can fix the first word, or put a new one before it" {
  var state = App.new(lexicon_of(village_text))
  screen = press(edit state, "4663 47{home}").text()
  expect screen.contains("Readings of 4663") and screen.contains("home  good  gone  hood")
  expect line_of(state) == "Home is"
  for (typed, line) in [(down, "[Good] is"), ("\r", "Home is"), ("*hood\r", "[Hood] is")] {
    _ = press(edit state, typed)
    expect line_of(state) == line
  }

  expect press(edit state, "8").text().contains("│ 8 4663 47 ")
}

test "after Home, Enter reopens an ended sentence and pins nothing" {
  reopened = "4663 47.{left}{home}\r"
  expect screen_after(reopened).contains("│ 4663 47 ") and drawn_in(yellow, reopened).is_empty()
}

test "in an empty notepad, there's no word to work on" {
  expect screen_after(home + each("\r", down, "*", delete)).contains("Type a word first.")
}

fn restarted(state: App, text: Str) -> App { saved.decode(lexicon_of(text), saved.encode(state)) }

test "a pinned word that the text lacks gives way to a known word, but not to a guess" {
  var state = App.new(lexicon_of(village_text))
  _ = press(edit state, "4663{down}{down}")
  expect line_of(state) == "[Hood]"

  state = restarted(state, "A cat sat.")
  for arrow in [down, up] {
    screen = press(edit state, arrow).text()
    expect line_of(state) == "[Hood]" and screen.contains("no other reading")
    expect screen.contains("│  hood  ") and not screen.contains("iooe")
    expect not screen.contains("a guess")
  }

  state = restarted(state, "A good cat.")
  _ = press(edit state, down)
  expect line_of(state) == "[Good]"
}

test "an arrow pins a guess, and in an ended sentence says how to reopen it" {
  expect screen_after("999{down}").contains("Readings of 999, pinned")
  expect screen_after("999{down}.{left}{down}").contains("Enter reopens it")
}

test "a long list of readings scrolls to the one that's showing" {
  known = lexicon_of("good home gone hood hoof hone goof imme inne hond")
  expect frame_with(known, "4663", (80, 24))
    .text()
    .contains("│  good  home  gone  hood  hoof  hone ")
  expect frame_with(known, "4663" + down.repeat(9), (80, 24))
    .text()
    .contains("│ …  goof  imme  inne  hond ")
}

test "a narrow window still shows the reading and the letter that she's choosing" {
  expect frame_after("4663" + down.repeat(2), (40, 24)).text().contains(" hood ")
  expect frame_after("222222229*" + " ".repeat(8), (40, 24)).text().contains(" y ")
}

test "an ended sentence loses its keys, and says how to reopen it" {
  expect not screen_after("4663 47?").contains("4663")
  expect screen_after("4663 47?{left}2").contains(each("Home is?", "Enter reopens it"))
  expect screen_after("4663 47?{left}\r").contains("│ 4663 47 ")
}

test "Backspace works in every mode on a terminal that sends it as Ctrl-H" {
  typed = each("2287", "364* ", "843 228\t\r")
  expect frame_after(typed + "\x08").runs() == frame_after(typed + "\x7f").runs()
}

test "the page scrolls to the cursor" {
  expect screen_after("364.".repeat(40) + "228").contains("│ Cat ")
  long = "228 " + "364 ".repeat(150) + "2378"
  expect screen_after(long + " 843").contains("best") and not screen_after(long).contains("Cat")
  expect screen_after(long + home).contains("Cat dog")
}

test "any size of terminal can be drawn" {
  size = (each(0, 1, 5, 6, 7, 20), each(0, 1, 11, 12, 13))
  expect frame_after("4663 47.22222222222222222222222 364 " + each("", "-"), size).rows == size.1
}

test "the keys and the cursor move along with the words of a sentence that's set aside" {
  expect screen_after("4663 47-").contains(each("│ ~ Home is ", "│   4663 47 "))
  typed = "4663 47" + each(" ", home)
  (column, row) = frame_after(typed).cursor else panic("the cursor is in a gap")
  expect frame_after(typed + "-").cursor == (column + 2, row)
}

// Returns what's drawn in just this style, from the top of the screen.
fn drawn_in(style: Style, typed: Str) -> List<Text> { texts_in(style, frame_after(typed)) }

fn texts_in(style: Style, frame: tui.Frame) -> List<Text> {
  frame.runs()
    .flat_map(row => row.filter(run => run.style == style).map(run => copy run.text.trim()))
    .filter(text => not text.is_empty())
}

const cyan = Style { color: :cyan }
const magenta = Style { color: :magenta, bold: true }
const yellow = Style { color: :yellow, underline: true }
const red = Style { color: :red, italic: true }

test "a word is cyan while it can change, and has no color once its sentence has ended" {
  expect drawn_in(cyan, "843 364 ") == ["The", "dog"]
  expect drawn_in(each(cyan, yellow, red), "843\r 364 999.").is_empty()
}

test "a word is magenta for one key after it has changed" {
  expect drawn_in(magenta, "4663 47").first_items(1) == ["Home"]
  expect drawn_in(cyan, "4663 47").is_empty() and drawn_in(cyan, "4663 47 ") == ["Home", "is"]
}

test "a pinned word is yellow and underlined, even if it's a guess" {
  expect drawn_in(yellow, "843\r 364 999\r 47") == ["The", "wyy"]
  expect drawn_in(Style { ..yellow, reverse: true }, "4663{down}") == ["Gone", "gone"]
  expect drawn_in(yellow, "843\r\r 47").is_empty()
}

test "a guess is red until it's spelled" {
  expect drawn_in(red, "468 364 ") == ["Hot"]
  expect drawn_in(red, "468 ") == ["Hot", "a guess (* spells it)"]
  expect drawn_in(red, "468 468*gnu\r 364").is_empty()
}

test "the word at the cursor is reversed, on the page and among its readings" {
  expect drawn_in(Style { ..cyan, reverse: true }, "4663 364{left}") == ["Good"]
  expect drawn_in(Style { reverse: true }, "4663 364{left}") == ["good"]
}

test "the letter that's being spelled is reversed" {
  expect drawn_in(Style { bold: true, reverse: true }, "364* ") == ["o"]
}

test "past the end of a spelling, no letter or key is marked, and the help offers only what works" {
  typed = "364*" + each("dog", "   ", " ".repeat(9))
  expect drawn_in(Style { bold: true, reverse: true }, typed).is_empty()
  expect drawn_in(Style { color: :cyan, bold: true }, typed).is_empty()
  expect drawn_in(Style { bold: true, reverse: true }, typed + "\x7f") == ["g"]
  expect screen_after(typed).lines().last_items(2).map(row => copy row.trim())
    == ["Backspace or ← back to the last letter", "Enter pin and learn the word   Esc cancel"]
  expect screen_after(typed + "\x1b") == screen_after("364*\x1b")
}

test "past the end of a long spelling, its last letter is still in sight" {
  expect frame_after("222222229*" + " ".repeat(9), (40, 24)).text().contains(" y ")
}

type Columns = Int where 30 <= it <= 120
type LetterCount = Int where 1 <= it <= 40

test "at any width, the letter that's being spelled is in sight" (
  columns: Columns,
  passed: LetterCount,
  has_apostrophes: Bool,
) {
  var state = App.new(lexicon_of(""))
  for key in helpers.keys_for("2".repeat(passed) + "9222") { state.obey(:press(key)) }
  state.start_spelling()
  state.spell(
    (edit draft) => for _ in 0..passed {
      draft.move(1)
      if has_apostrophes { draft.toggle_apostrophe() }
    }
  )

  var session = ui.Session.new((columns, 24))
  frame = session.render((edit provider) => with ui.View = edit provider { show(edit state) })
  expect texts_in(Style { bold: true, reverse: true }, frame) == ["y"]
}

type ReadingSize = Int where 2 <= it <= 10
type ReadingSteps = Int where 1 <= it <= 8

test "at any width, the reading that's showing is in sight" (
  columns: Columns,
  size: ReadingSize,
  steps: ReadingSteps,
) {
  words =
    ["aa", "ab", "ac", "ba", "bb", "bc", "ca", "cb", "cc"].map(end => end.pad_start(size, 'a'))
  typed = "2".repeat(size) + " " + down.repeat(steps)
  frame = frame_with(lexicon_of(words.join(" ")), typed, (columns, 24))
  expect texts_in(Style { ..yellow, reverse: true }, frame) == [words[steps]]
}

const some_keys = [
  "4663",
  "228",
  "2",
  "7",
  "g",
  " ",
  ".",
  "*",
  "-",
  "'",
  "\r",
  "\t",
  "\x7f",
  down,
  left,
  home,
  up,
  "\x1b[C",
  "\x1b[F",
  page_up,
  "\x1b[6~",
  delete,
]

test "whatever is pressed, the word at the cursor shows with its keys" (choices: List<u8>) {
  var state = App.new(small_lexicon()), session = ui.Session.new((80, 24))
  for choice in choices.first_items(60) {
    session.send_keys(some_keys[choice % some_keys.size], uses_alt: false)
    frame = session.render((edit provider) => with ui.View = edit provider { show(edit state) })
    if state.pad.focused_slot() is some(slot) and slot.keys.size <= 16 {
      expect frame.text().lower_ascii().contains(slot.word.text().lower_ascii())
      expect frame.text().contains(keypad.digits(slot.keys))
    }
  }
}
