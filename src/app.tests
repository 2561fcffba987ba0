// What the app works out after a change: flickers, notices, rivals and lessons.
import ./helpers { word_for }
import ./keyboard { backspace, down, enter, left, page_up, up }
import ./window { after }

fn flicker(at: Size, was: Str, now: Str) -> Flicker {
  Flicker { at, was: word_for(was), now: word_for(now) }
}

test "a word that changes its reading flickers until the next key" {
  var window = after("4663 47")
  expect window.state.feedback.flickers == [flicker(0, "good", "home")]
  window.press(" ")
  expect window.state.feedback.flickers.is_empty()
}

test "a word flickers when the one before it is erased" {
  var window = after("46 4663{left}{backspace}")
  expect window.notes() == "I home"
  window.press(backspace)
  expect window.state.feedback.flickers == [flicker(0, "home", "good")]
}

test "a word that comes or goes isn't taken for a neighbor with the same keys" {
  var window = after("2 2", "A b. A b.")
  expect window.notes() == "A b" and window.state.feedback.flickers.is_empty()
  window.press("{left}{backspace}")
  expect window.state.feedback.flickers == [flicker(0, "b", "a")]
}

test "spelling a word makes its twin flicker, and the rivals follow" {
  app = after("4663 468 468*gnu{enter}").state
  expect app.feedback.flickers == [flicker(1, "hot", "gnu")]
  expect app.rivals.size == 3 and app.rivals.all(rival => rival.text().ends_with(" gnu gnu"))
}

test "stepping through the readings pins each in turn, and goes round" {
  var window = after("4663 "), seen = List<Text>()
  for arrow in [down, down, down, up] {
    window.press(arrow)
    seen.push(window.notes())
  }

  expect seen == ["Gone", "Hood", "Home", "Hood"]
  window.press("364")
  expect window.notes() == "Hood dog"
}

test "one key pins, unpins and reopens" {
  var window = after("4663{enter} 47")
  expect window.notes() == "Good is"
  window.press(".{left}{left}{enter}")
  expect window.notes() == "Good is"
  window.press(enter)
  expect window.notes() == "Home is"
}

test "a refusal says what to do" { expect after(enter).status() == "Type a word first." }

test "a sentence teaches while it's ended, and what that changes flickers" {
  var window = after("4663{down}.4663")
  expect window.notes() == "Gone.\nGone"
  window.press("{page_up}{enter}")
  expect window.notes() == "Gone\nGood"
  window.press(".")
  expect window.state.feedback.flickers == [flicker(0, "good", "gone")]
  expect window.state.rivals.map(rival => rival.text()).sorted() == ["Good", "Home", "Hood"]
}

test "a sentence is reopened without its own lesson" {
  var window = after("4663.")
  window.restart("Home. Home. Good.")
  window.press("{page_up}{enter}")
  expect window.notes() == "Home"
}
