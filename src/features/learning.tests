// Learning from the sentences that she ends, and setting one aside with `-`.
import ../corpus { village_text }
import ../keyboard { backspace, delete, down, enter, left, page_up, tab }
import ../window { after }

test "a sentence that she has fixed once reads right the next time, and after a restart" {
  var window = after("3327 726*sam{enter}", village_text)
  expect window.line() == "Fear [sam]"
  window.press("{left}{down}.3327 726")
  expect window.readings() == "sam ×1 pan ran"
  expect window.notes() == "Dear sam.\nDear sam" and window.line() == "Dear sam"

  window.restart(village_text)
  expect window.readings() == "sam ×1 pan ran"
  expect window.notes() == "Dear sam.\nDear sam" and window.line() == "Dear sam"
}

test "reopening takes a lesson back at once, and ending again teaches it once" {
  var window = after("455 46", village_text)
  expect window.line() == "I'll in"
  window.press("{down}.455 46")
  expect window.readings() == "in go ×1 I'm" and window.line() == "I'll go"
  window.press("{page_up}{enter}")
  expect window.readings() == "in go I'm" and window.notes() == "I'll go\nI'll in"
  for typed in [".", "{page_up}{enter}.", "{page_up}{enter}."] {
    window.press(typed)
    expect window.readings() == "in go ×1 I'm" and window.notes() == "I'll go.\nI'll go"
  }
}

test "a guess in an ended sentence teaches nothing, and its neighbors aren't a pair" {
  var window = after("455 932727 46{down}.455 46", village_text)
  expect window.readings() == "in go ×1 I'm" and window.notes() == "I'll yearas go.\nI'll in"
  window.press(" 932727")
  expect window.readings() == "yearas a guess (* spells it)"
}

test "a forgotten word stops teaching, until it's spelled again" {
  var window = after("932727*zebrar{enter}.932727", village_text)
  expect window.readings() == "zebrar ×1"
  window.press(delete)
  for _ in 0..2 {
    expect window.readings() == "yearas a guess (* spells it)"
    expect window.notes() == "Zebrar.\nYearas"
    window.restart(village_text)
  }

  window.press("*zebrar{enter}")
  expect window.readings() == "zebrar ×1"
}

test "equals keep the text's order, which settles a tie" {
  var window = after("2 228{down}.2 228", "A bat. A cat. A cat. A cat. A cat.")
  expect window.readings() == "cat bat ×1" and window.line() == "A cat"
  window.press("{down}.2 228")
  expect window.readings() == "bat ×2 cat" and window.line() == "A bat"
  window.press(down)
  expect window.line() == "A [cat]"
}

test "an ended sentence teaches only with a text that has its words" {
  var window = after("4663{down}{down}.", village_text)
  window.restart("A cat sat.")
  window.press("4663")
  expect window.readings() == "iooe a guess (* spells it)" and window.notes() == "Hood.\nIooe"
  window.restart("A good good hood.")
  expect window.readings() == "hood ×1 good" and window.line() == "Hood"
}

test "a sentence that's set aside teaches nothing, through reopening, ending and a restart" {
  var window = after("69 228{down} 47 66 843 233{down}.69 228 47 66 843 233", village_text)
  expect window.notes() == "My bat is on the bee.\nMy bat is on the bed"
  window.press("{page_up}-")
  expect window.screen().contains("is set aside")
  for typed in ["", "{enter}."] {
    window.press(typed)
    expect window.screen().contains("│ ~ My bat is on the bee. ")
    expect window.notes() == "My bat is on the bee.\nMy cat is on the bed"
  }

  window.restart(village_text)
  expect window.screen().contains("│ ~ My bat is on the bee. ")
  expect window.notes() == "My bat is on the bee.\nMy cat is on the bed"
  window.press("{page_up}-")
  expect window.screen().contains("brought back") and not window.screen().contains("~")
  expect window.notes() == "My bat is on the bee.\nMy bat is on the bed"
}

test "a sentence is no longer set aside once it has lost its last word" {
  var window = after("-", village_text)
  expect window.screen().contains("Type a word first.")
  window.press("4663-")
  expect window.screen().contains("│ ~ Good ")
  window.press("{backspace.repeat(4)}69 228 47 66 843 233.")
  expect window.screen().contains("│ My cat is on the bed. ") and not window.screen().contains("~")
  expect window.pane() == ["collected: My bat is on the bee."]
  window.press("233")
  expect window.readings() == "bed ×1 bee add"
}

test "the help tells of setting aside, which does nothing while spelling or in the pane" {
  expect after("").screen().contains(each("- set aside", "Tab rivals"))
  typed = "843 228" + each("*", tab)
  expect after("{typed}-").screen() == after(typed).screen()
}
