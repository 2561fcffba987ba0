// Forgetting a spelled word with Delete.
import ../corpus { village_text }
import ../helpers { word_for }
import ../keyboard { delete, down, enter, home, left, page_up, tab }
import ../window { after, magenta }

test "a slip is forgotten for good, though it stays where it's pinned" {
  var window = after("93 729 932727*zebrar{enter}*zebras{enter}{down}{delete}", village_text)
  expect window.line() == "We saw [zebrar]" and window.screen().contains(`Forgot "zebrar".`)
  window.press(down)
  expect window.line() == "We saw [zebras]"
  window.press(".932727")
  expect window.readings() == "zebras ×1" and window.line() == "Zebras"

  window.restart(village_text)
  expect window.readings() == "zebras ×1" and window.line() == "Zebras"
}

test "a forgotten word leaves an unfinished sentence, and stays in an ended one" {
  var window = after("932727*zebrar{enter}.932727", village_text)
  expect window.notes() == "Zebrar.\nZebrar"
  window.press(delete)
  expect window.readings() == "yearas a guess (* spells it)"
  expect window.notes() == "Zebrar.\nYearas"
  window.press("{page_up}{enter}{down}")
  expect window.screen().contains("no other reading") and window.line() == "[Zebrar]"
}

test "only her own spelling is forgotten, so a word of the text is still offered" {
  var window = after("4663{delete}", village_text)
  expect window.screen().contains("Only a word that you spelled") and window.line() == "Good"
  window.press("*home{enter}{delete}")
  expect window.line() == "[Home]" and window.readings() == "home good gone hood hoof"
  expect window.screen().contains(`Forgot "home", though the text still has it.`)

  window.restart("A cat sat.")
  window.press(enter)
  expect window.readings() == "iooe a guess (* spells it)" and window.line() == "Iooe"
}

test "Delete works after Home and in an ended sentence, and the other sentences follow" {
  var window = after("468*gnu{enter} 364.468{page_up}{home}")
  expect window.notes() == "Gnu dog.\nGnu"
  window.press(delete)
  expect window.notes() == "Gnu dog.\nHot"
}

test "a forgotten word stays in the collected and kept rivals, and leaves this sentence's" {
  var window = after("364*fog{enter}.4663{enter} 364{tab}{enter}{tab}.")
  window.press("4663{enter} 364 364*fog{enter}")
  expect window.pane() == ["current: Good fog fog", "collected: Good fog.", "kept: Good fog"]
  window.press(delete)
  expect window.pane() == ["collected: Good fog.", "kept: Good fog"]
}

test "unpinning forgets nothing, nor does Delete in the pane or while spelling" {
  window = after("228 468*gnu{enter}" + each(enter, "{tab}{delete}", "*{delete}"))
  expect window.state.known.spelled.keys() == [word_for("gnu")]
}

test "the screen tells her of Delete while she's on a word that she spelled" {
  spelled = "468*gnu{enter}"
  on_word = spelled + each("", " ", home, enter, ".{left}")
  expect after(on_word, size: (each(30, 80), 24)).screen().contains("Delete forget")
  expect after(on_word).screen().contains("Esc quit")
  expect not after(spelled + each(" 364", "*", delete)).screen().contains("Delete")
}

test "a forgotten word can be spelled again" {
  expect after("468*gnu{enter}{delete}*{enter} 468").screen().contains("│ Gnu gnu ")
}

test "a word flickers when its twin is spelled, and again when that's forgotten" {
  var window = after("93272 93272*zebra{enter}", village_text)
  expect window.words_in(magenta) == ["Zebra"] and window.status() == "yeara → zebra"
  window.press(delete)
  expect window.words_in(magenta) == ["Yeara"] and window.status() == `Forgot "zebra".`
}
