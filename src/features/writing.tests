// Typing, going back, pinning, and ending or reopening a sentence.
import ../corpus { village_text }
import ../keyboard {
  backspace, ctrl_h, delete, down, end, enter, home, left, page_down, page_up, paste, right, tab,
  up,
}
import ../notepad { Spot }
import ../window { after, yellow }

test "an earlier word flickers into sense, above its keys" {
  expect after("4663").screen().contains("│ Good ")
  expect after("4663 47").screen().contains(each("│ Home is ", "│ 4663 47 ", "good → home"))
}

test "a letter does no more than press its key" {
  expect after("HOOF gp").screen() == after("4663047").screen()
}

test "she goes back and pins a reading" {
  screen = after("4663 47{left}{down}").screen()
  expect screen.contains(each("│ Good is ", "Readings of 4663, pinned", "home  good  gone  hood"))
}

test "after Home, she can fix the first word, or put a new one before it" {
  var window = after("4663 47{home}", village_text)
  screen = window.screen()
  expect screen.contains("Readings of 4663") and screen.contains("home  good  gone  hood")
  expect window.line() == "Home is"
  for (typed, line) in [(down, "[Good] is"), (enter, "Home is"), ("*hood{enter}", "[Hood] is")] {
    window.press(typed)
    expect window.line() == line
  }

  window.press("8")
  expect window.screen().contains("│ 8 4663 47 ")
}

test "after Home, Enter reopens an ended sentence and pins nothing" {
  window = after("4663 47.{left}{home}{enter}")
  expect window.screen().contains("│ 4663 47 ") and window.drawn_in(yellow).is_empty()
}

test "in an empty notepad, there's no word to work on" {
  expect after(home + each(enter, down, "*", delete)).screen().contains("Type a word first.")
}

test "a pinned word that the text lacks gives way to a known word, but not to a guess" {
  var window = after("4663{down}{down}", village_text)
  expect window.line() == "[Hood]"

  window.restart("A cat sat.")
  for arrow in [down, up] {
    window.press(arrow)
    screen = window.screen()
    expect window.line() == "[Hood]" and screen.contains("no other reading")
    expect screen.contains("│  hood  ") and not screen.contains("iooe")
    expect not screen.contains("a guess")
  }

  window.restart("A good cat.")
  window.press(down)
  expect window.line() == "[Good]"
}

test "an arrow pins a guess, and in an ended sentence says how to reopen it" {
  expect after("999{down}").screen().contains("Readings of 999, pinned")
  expect after("999{down}.{left}{down}").screen().contains("Enter reopens it")
}

test "an ended sentence loses its keys, and says how to reopen it" {
  expect not after("4663 47?").screen().contains("4663")
  expect after("4663 47?{left}2").screen().contains(each("Home is?", "Enter reopens it"))
  expect after("4663 47?{left}{enter}").screen().contains("│ 4663 47 ")
}

test "Backspace works in every mode on a terminal that sends it as Ctrl-H" {
  typed = each("2287", "364* ", "843 228{tab}{enter}")
  expect after(typed + ctrl_h).frame.runs() == after(typed + backspace).frame.runs()
}

test "a paste is ignored" {
  var window = after("4663" + paste(" hello. 47"), village_text)
  expect window.notes() == "Good"
  window.press(" 47")
  expect window.notes() == "Home is"
}

test "a mark needs a word, and Backspace needs a word that isn't pinned" {
  var window = after(".", village_text)
  expect window.status() == "Type a word first."
  window.press("4663{enter}{backspace}")
  expect window.line() == "[Good]" and window.status() == "This word is pinned. Enter unpins it."
  window.press("{enter}{backspace}")
  expect window.line() == "Hom" and window.readings() == "hom a guess (* spells it)"
}

test "Backspace goes back into an ended sentence, which can be reopened for another mark" {
  var window = after("4663 47.{backspace}", village_text)
  expect window.line() == "Home is." and window.state.pad.spot == :on(1)
  window.press(backspace)
  expect window.status() == "This sentence has ended. Enter reopens it."
  window.press("{enter}?")
  expect window.notes() == "Home is?" and window.pane() == ["collected: Good is?"]
}

fn cursor_after(key: Str) -> (Size, Spot) {
  pad = after("2 2.2 2 2 2 2.2.2{page_up}{page_up}{left}{left}{key}").state.pad
  (pad.line, pad.spot)
}

// The cursor starts on the middle word of the second sentence.
test cursor_after {
  left      => (1, :on(1))
  right     => (1, :on(3))
  home      => (1, :before(0))
  end       => (3, :before(1))
  page_up   => (0, :on(1))
  page_down => (2, :on(0))
  " "       => (1, :before(3))
}

test "a phone's 0, 1 and # do what Space, a full stop and * do" {
  expect after("4663047146#").notes() == "Home is.\nGo"
  expect after("46#").state.mode is :spelling(_)
}

test "Up and Down go opposite ways, through readings, letters and rivals" {
  expect after("4663{down}").notes() == "Gone"
  expect after("4663{up}").notes() == "Home"
  expect after("364*{down}{enter}").notes() == "Eog"
  expect after("364*{up}{enter}").notes() == "Fog"
  expect after("4663{tab}{down}{down}{up}").state.mode == :browsing(1)
}
