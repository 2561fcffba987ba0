// Taking a rival as her sentence, with Space or `0` in the pane.
import ../corpus { village_text }
import ../helpers { small_lexicon, word_for }
import ../keyboard { delete, down, end, enter, left, page_up, tab }
import ../saved
import ../window { Window, after, magenta }

const cat_on_bed = "69 228 47 66 843 233"
const other_keys = "This rival has other keys than your sentence."

test "Space takes a rival, and the words that change are pinned, through a restart" {
  var window = after(cat_on_bed, village_text)
  expect window.line() == "My cat is on the bed"
  window.press("{tab} ")
  expect window.line() == "My [bat] is on the [bee]" and window.state.mode is :writing
  window.restart(village_text)
  expect window.line() == "My [bat] is on the [bee]"
}

test "nothing flickers when a rival is taken" {
  window = after("4663 47{tab} ", village_text)
  expect window.line() == "[Good] is"
  expect window.words_in(magenta).is_empty() and window.status() == ""
}

test "0 takes a rival too, and it stays as she types on" {
  expect after("4663", village_text).line() == "Good"
  expect after("4663{tab}0", village_text).line() == "[Gone]"
  expect after("4663{tab}0 47", village_text).line() == "[Gone] is"
}

test "taking a rival leaves the cursor where it was, and its pin can be taken away" {
  var window = after("{cat_on_bed}{left.repeat(3)}{tab}{down} ", village_text)
  expect window.line() == "My cat is on the [bee]" and window.state.pad.spot == :on(2)
  expect window.pane().first() == "current: My bat is on the bee"
  window.press("{end}{enter}")
  expect window.line() == "My cat is on the bed"
}

test "a collected rival is taken without its mark, and is still collected" {
  window = after("{cat_on_bed}.{cat_on_bed}{tab}{down.repeat(3)} ", village_text)
  expect window.notes() == "My cat is on the bed.\nMy bat is on the bee"
  expect window.pane().has("collected: My bat is on the bee.")
}

test "a rival with other keys is refused, and she stays on it" {
  var window = after("{cat_on_bed}.{tab} ", village_text)
  expect window.screen().contains(other_keys) and window.state.mode == :browsing(0)
  window.press("{tab}69 228{tab}{down}{down} ")
  expect window.screen().contains(other_keys) and window.line() == "My cat"
  expect window.state.selected_rival()?.text() == "My bat is on the bee."
  window.press(each(enter, down))
  expect window.screen().contains("Instead of:")
}

test "a rival that the sentence already reads as pins nothing" {
  var window = after("455 46", village_text)
  expect window.line() == "I'll in"
  window.press("{tab}{enter} ")
  expect window.readings() == "in go I'm"
  expect window.line() == "I'll [go]" and window.pane().has("kept: I'll go")
  window.press(".455 46")
  expect window.readings() == "in go ×1 I'm" and window.line() == "I'll go"
  window.press("{tab}{down}{down}")
  expect window.state.selected_rival()?.text() == "I'll go"
  window.press(" ")
  expect window.line() == "I'll go" and window.state.mode is :writing
}

test "a sentence that's set aside still is after it takes a rival" {
  var window = after("455 46-{tab} ", village_text)
  expect window.screen().contains("│ ~ I'll go ")
  window.press(".455 46")
  expect window.line() == "I'll in"
}

test "an ended sentence takes a rival only once it's reopened" {
  var window = after("{cat_on_bed}.{page_up}{tab} ", village_text)
  expect window.screen().contains("has ended. After Tab, Enter reopens it.")
  expect window.line() == "My cat is on the bed." and window.state.mode == :browsing(0)
  window.press("{tab}{enter}{tab} ")
  expect window.line() == "My [bat] is on the [bee]"

  window.press(".{page_up}{tab}{down}{down}")
  expect window.state.selected_rival()?.text() == "My bat is on the bee."
  window.press(" ")
  expect window.line() == "My [bat] is on the [bee.]" and window.state.mode is :writing
}

test "no part of a rival is taken if it would change a pinned word" {
  var window = after("{cat_on_bed}{tab}{enter}{tab}{enter}", village_text)
  window.press("{tab}{down.repeat(9)} ")
  expect window.screen().contains("This rival would change a pinned word. Unpin that word first.")
  expect window.line() == "My cat is on the [bed]" and window.state.mode is :browsing(_)
  window.press("{tab}{down}{tab}{down.repeat(9)} ")
  expect window.line() == "My [bat] is on the [bee]"
}

test "a forgotten word is taken with its rival, and stays forgotten" {
  var window = after("364*fog{enter}.4663{enter} 364{tab}{enter}{tab}.")
  window.press("364*fog{enter}{delete}.4663 364")
  expect window.pane().last() == "kept: Good fog"
  window.press("{tab}{down.repeat(9)} ")
  expect window.line() == "Good [fog]" and not window.state.known.knows(word_for("fog"))
}

test "a rival with no words, from a file, isn't taken by a sentence with none" {
  notes = `{"sentences":[],"spelled":[],"collected":[],"kept":[{"words":[],"meant":[],"wit":0}]}`
  var window = Window.new(saved.decode(small_lexicon(), notes))
  window.press("{tab} ")
  expect window.screen().contains(other_keys) and window.state.mode == :browsing(0)
}

test "the pane's help tells of taking a rival, and all of it fits in 80 columns" {
  hint = each("Space take it as your sentence", "Backspace let it go", "Tab back to writing")
  expect after("843 228{tab}").screen().contains(hint)
}
