// What the pane lists, and keeping a rival or letting it go. How it's drawn is in src/pane.tests.
import extra/tui { Style }
import ../corpus { village_text }
import ../helpers { word_for }
import ../keyboard { backspace, delete, down, enter, escape, tab }
import ../window { after }

test "the pane follows the sentence, and collects its best rival when it ends" {
  expect after("843 228").screen().contains(each("This sentence", "· The bat"))
  expect after("843 228!364").screen().contains(each("Funniest so far", "· The bat!"))
}

test "a rival is kept until she lets it go" {
  var window = after("843 228{tab}{enter}")
  expect window.screen().contains(each("Kept", "★ The bat", "Instead of: The cat"))
  window.press(tab + backspace.repeat(9))
  expect window.screen().contains("★ The bat")
  window.press("{tab}{backspace}")
  expect not window.screen().contains("The bat")
}

test "the newest kept rival is at the top" {
  window = after("my cat{tab}{enter}{tab}.4663{tab}{enter}{tab}", village_text)
  expect window.pane().last_items(2) == ["kept: Gone", "kept: My bat"]
}

// This leaves "Gone" kept, and the sentence with no words.
const keeping_gone = "4663{tab}{enter}{tab}{backspace.repeat(4)}"

test "she stays in the pane when its last rival goes, so a second Backspace erases no key" {
  var window = after("{keeping_gone}93272", village_text)
  expect window.line() == "Yeara" and window.pane() == ["kept: Gone"]
  window.press("{tab}{backspace}{backspace}{enter}{down} ")
  expect window.line() == "Yeara" and window.pane().is_empty() and window.state.mode is :browsing(_)
  window.press("{tab}{backspace}")
  expect window.line() == "Year"
}

test "a second Delete in the pane forgets no word" {
  var window = after("{keeping_gone}xylophone*xylophone{enter}{tab}{delete}{delete}", village_text)
  expect window.state.known.knows(word_for("xylophone"))
  window.press(escape)
  expect window.state.mode is :writing
  window.press(" 995674663")
  expect window.notes() == "Xylophone xylophone"
}

test "an emptied pane still has its yellow border, and the help says only how to leave" {
  window = after("{keeping_gone}{tab}{backspace}")
  expect window.drawn_in(Style { color: :yellow }).any(text => text.starts_with("╭"))
  expect window.screen().contains("Esc or Tab back to writing")
  expect not window.screen().contains(each("Backspace", "Enter", "Space"))
}

test "an empty pane can't be entered" {
  window = after(tab)
  expect window.screen().contains("no rivals") and window.state.mode is :writing
}
