// Spelling out a word with `*`.
import ../corpus { village_text }
import ../keyboard { backspace, down, end, enter, escape, left, right }
import ../window { after, marked_letter }

test "a new word is spelled on the eight keys, and is offered from then on" {
  spelled = "468*44 66 8{enter}"
  expect after("468*").screen().contains(each("Spelling 468", " h  o  t "))
  expect after(spelled).screen().contains(each("│ Gnu ", "pinned"))
  expect after("{spelled} 468").screen().contains("│ Gnu gnu ")
}

test "a word can be spelled by its letters, though only by those of its keys" {
  expect after("cant*can't{enter}").screen().contains("│ Can't ")
  expect after("cant*" + each("x", "9")).screen().contains("typed on 2, so it's one of abc")
}

test "a word that's typed over one with an apostrophe comes out as it was typed" {
  expect after("3668*foot{enter}", "Don't.").screen().contains("│ Foot ")
  expect after("3668*don't{enter}", "Don't.").screen().contains("│ Don't ")
}

test "a slip in the last letter of a spelling is corrected like any other" {
  var window = after("tom*ton{backspace}m{enter}", village_text)
  expect window.line() == "[Tom]"
  window.press(".866")
  expect window.notes() == "Tom.\nTom"
  expect after("kate*katd{backspace}e{enter}", village_text).line() == "[Kate]"
  expect after("866*  6  {left}6{enter}", village_text).line() == "[Ton]"
}

test "a letter or an apostrophe too many changes nothing, and a notice says why" {
  (typed, line) = each(("jon*jono", "[Jon]"), ("dogs*dogs'", "[Dogs]"))
  var window = after(typed, village_text)
  expect window.screen().contains("You're past the end of the word.")
  window.press("{down}{enter}")
  expect window.line() == line
  expect after("dont*don't{enter}", village_text).line() == "[Don't]"
}

test "a letter that has been passed can be spelled again" {
  expect after("364*{right}{right}{each(left, backspace)}{down}{enter}").notes() == "Dmg"
}

test "Esc leaves the word as it was" {
  expect after("364*fog{escape} 364").screen() == after("364 364").screen()
}

test "an ended sentence can't be spelled in, and doesn't take up a new word" {
  expect after("468.{left}*").screen().contains("Enter reopens it")
  expect after("468.468*gnu{enter}").screen().contains(each("│ Hot. ", "│ Gnu "))
}

test "a reopened sentence takes up a word that's spelled in another" {
  expect after("364 468.{left}{enter}{end}468*gnu{enter}").screen().contains("│ Dog gnu ")
}

test "a spelling can't begin with an apostrophe, and takes capitals as small letters" {
  var window = after("3668#'F0", village_text)
  expect window.screen().contains("│  f  o  n ' t  ") and window.drawn_in(marked_letter) == ["n"]
  window.press("O{enter}")
  expect window.line() == "[Foot]"
}
