// What shows for keys that type no known word.
import ../corpus { village_text }
import ../keyboard { delete, enter, page_up }
import ../window { after }

test "a word that isn't known is marked as a guess" {
  expect after("999").screen().contains("a guess")
}

test "a guess follows a word that she spelled, through a restart, until she forgets it" {
  var window = after("xylophone*xylophone{enter}.9956746", village_text)
  for _ in 0..2 {
    expect window.readings() == "xylopho a guess (* spells it)"
    expect window.notes() == "Xylophone.\nXylopho"
    window.restart(village_text)
  }

  window.press("{page_up}{delete}")
  expect window.notes() == "Xylophone.\nYylosio"
}

test "a guess follows the nearest word, however long that is" {
  expect after("counterrevolutionar", "Counterrevolution. Counterrevolutionary.").line()
    == "Counterrevolutionar"
}

test "of words that are as near, a guess follows the text's, and else the first that she spelled" {
  expect after("zebra*zebra{enter}.932", "A year.").line() == "Yea"
  expect after("zebra*zebra{enter}.932727", "A year.").line() == "Zebras"
  expect after("zebra*zebra{enter} yearn*yearn{enter}.9327", "A cat.").line() == "Zebr"
}

test "a word of the text isn't lost to an apostrophe's double, or to an invisible character" {
  expect after("3668", "I don\u{2BC}t know.").line() == "Don't"
  invisible = each('\u{200C}', '\u{200D}', '\u{200E}', '\u{2060}', '\u{FEFF}')
  expect after("93272", "The ze{invisible}bra ran.").line() == "Zebra"
  expect after("633423", "An of{invisible}fice.").line() == "Office"
}

test "a zero-width space parts words" {
  expect after("93272", "The ze\u{200B}bra ran.").line() == "Zeasa"
}
